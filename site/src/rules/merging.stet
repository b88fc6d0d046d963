// Decides which version of each drive, and of the settings, stands once a backup is merged.
import json
import ./drive { Drive }
import ./versions { Content, Log, Subject, Version }

pub table Side | label: Str {
  here         | "This device"
  backup       | "The backup"
}

// The version that stands without anyone being asked. It's none if the two are a disagreement.
pub fn settle(own: Version, theirs: Version) -> Version? {
  if own.is_made_from(theirs) { return own }
  if theirs.is_made_from(own) { return theirs }

  changes = own.changes.union(theirs.changes)
  if own.content.is_like(theirs.content) { return Version { content: own.content, changes } }
  (:deleted(mine), :deleted(other)) = (own.content, theirs.content) else return none

  // Two deletions can differ in their details, and every device has to keep the same ones.
  is_own_kept = if own.changes.size == theirs.changes.size {
    json.encode(mine) > json.encode(other)
  } else {
    own.changes.size > theirs.changes.size
  }

  Version { content: if is_own_kept { own.content } else { theirs.content }, changes }
}

// A disagreement that has no answer leaves the log's own version as it is.
fn merge_one(own: read Version?, theirs: Version, answer: Side?, change: Text) -> Version {
  mine = own else return theirs
  if settle(mine, theirs) is some(settled) { return settled }

  side = answer else return mine
  var changes = mine.changes.union(theirs.changes)
  changes.add(change)
  Version { content: if side == :here { mine.content } else { theirs.content }, changes }
}

// `change` is a new id, for the choices that `answers` makes.
pub fn merge(log: Log, backup: Log, answers: Map<Subject, Side>, change: Text) -> Log {
  var merged = log
  for subject, theirs in backup.versions {
    merged.versions[subject] =
      merge_one(log.versions.get(subject), theirs, answers.get(subject), change)
  }

  merged
}

// What a backup's version would do that anyone could see, in the order that they're listed.
pub table Effect | needs_look: Bool {
  disagreement   | true
  new_settings   | true
  correction     | true
  deletion       | true
  restoration    | true
  first_settings | false
  addition       | false
  deleted_entry  | false  // Only the list of deleted drives changes.
}

pub fn effect_of(own: read Version?, theirs: Version) -> Effect? {
  mine = own else {
    return match theirs.content {
      :logged(_) => :addition
      :deleted(_) => :deleted_entry
      :settings(_) => :first_settings
    }
  }

  settled = settle(mine, theirs) else return :disagreement
  if settled.content.is_like(mine.content) { return none }
  match (mine.content, settled.content) {
    (:logged(_), :logged(_)) => :correction
    (:logged(_), :deleted(_)) => :deletion
    (:deleted(_), :logged(_)) => :restoration
    (:deleted(_), :deleted(_)) => :deleted_entry
    else => :new_settings
  }
}

pub data Difference { subject: Subject, effect: Effect, own: Content?, theirs: Content }

// All that merging the backup would do.
pub fn differences(log: Log, backup: Log) -> List<Difference> {
  var found = List<Difference>()
  for subject, theirs in backup.versions {
    own: read Version? = log.versions.get(subject)
    effect = effect_of(own, theirs) else continue
    found.push(Difference { subject, effect, own: own?.content, theirs: theirs.content })
  }

  found
}
