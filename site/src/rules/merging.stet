// Decides which version of each drive, and of the settings, stands once a backup is merged.
import ./drive { Drive }
import ./versions { Content, Log, Subject, Version }

pub table Side | label: Str {
  here         | "This device"
  backup       | "The backup"
}

spec fn are_both_deleted(a: Version, b: Version) -> Bool {
  a.content is :deleted(_) and b.content is :deleted(_)
}

spec fn is_erased_by(deletion: Version, erasure: Version) -> Bool {
  deletion.content is :deleted(_) and erasure.content is :erased(_)
}

spec fn disagree(a: Version, b: Version) -> Bool {
  not (a.is_made_from(b)
    or b.is_made_from(a)
    or a.content.is_like(b.content)
    or are_both_deleted(a, b)
    or is_erased_by(a, b)
    or is_erased_by(b, a))
}

// The version that stands without anyone being asked. It's none if the two are a disagreement.
pub fn settle(own: Version, theirs: Version) -> Version? {
  claim (result is none) == disagree(own, theirs)
  claim if own.is_made_from(theirs) { result == own }
  claim if theirs.is_made_from(own) { result == theirs }

  if own.is_made_from(theirs) { return own }
  if theirs.is_made_from(own) { return theirs }

  changes = own.changes.union(theirs.changes)
  if own.content.is_like(theirs.content) { return Version { content: own.content, changes } }

  // Both sides have deleted the drive, and one wants it gone for good.
  if (own.content, theirs.content) is (:erased(id), :deleted(_)) | (:deleted(_), :erased(id)) {
    return Version { content: :erased(id), changes }
  }

  (:deleted(mine), :deleted(other)) = (own.content, theirs.content) else return none

  // Two deletions can differ in their details, and every device has to keep the same ones.
  is_own_kept = if own.changes.size == theirs.changes.size {
    tie_break(mine) > tie_break(other)
  } else {
    own.changes.size > theirs.changes.size
  }

  Version { content: if is_own_kept { own.content } else { theirs.content }, changes }
}

fn tie_break(drive: Drive) -> Text {
  conditions = (drive.met + drive.helped).map(it => it.name).join(" ")
  "{drive.start.at} {drive.end.at} {drive.place.name} {conditions} {drive.supervisor} {drive.notes}"
}

// A disagreement that has no answer leaves the log's own version as it is.
fn merge_one(own: read Version?, theirs: Version, answer: Side?, change: Text) -> Version {
  claim if own is none { result == theirs }
  claim if own is some(mine) and answer is some(side) and disagree(mine, theirs) {
    result.content == (if side == :here { mine.content } else { theirs.content })
      and (not is_ready(mine, theirs, answer, change)
        or (result.is_made_from(mine) and result.is_made_from(theirs)))
  }

  mine = own else return theirs
  if settle(mine, theirs) is some(settled) { return settled }

  side = answer else return mine
  var changes = mine.changes.union(theirs.changes)
  changes.add(change)
  Version { content: if side == :here { mine.content } else { theirs.content }, changes }
}

spec fn merged_version(
  log: Log,
  backup: Log,
  answers: Map<Subject, Side>,
  change: Text,
  subject: Subject,
) -> Version? {
  theirs = backup.versions.get(subject) else return log.versions.get(subject)
  merge_one(log.versions.get(subject), theirs, answers.get(subject), change)
}

// `change` is a new id, for the choices that `answers` makes.
pub fn merge(log: Log, backup: Log, answers: Map<Subject, Side>, change: Text) -> Log {
  claim every subject: Subject {
    identical(result.versions.get(subject), merged_version(log, backup, answers, change, subject))
  }

  var merged = log
  for subject, theirs in backup.versions {
    invariant every it: Subject {
      if _rest.has(it) {
        identical(merged.versions.get(it), log.versions.get(it))
      } else {
        identical(merged.versions.get(it), merged_version(log, backup, answers, change, it))
      }
    }

    merged.versions[subject] =
      merge_one(log.versions.get(subject), theirs, answers.get(subject), change)
  }

  merged
}

// What a backup's version would do that anyone could see, in the order that they're listed.
pub table Effect     | needs_look: Bool {
  disagreement       | true
  new_settings       | true
  correction         | true
  deletion           | true
  logged_erased      | true  // A drive that's logged here would be deleted, and erased too.
  deleted_erased     | true  // One that's already deleted here would be erased.
  restoration        | true
  back_among_deleted | true  // One that was erased here would be back among the deleted.
  first_settings     | false
  addition           | false
  deleted_list_only  | false  // Only the list of deleted drives changes.
}

pub fn effect_of(own: read Version?, theirs: Version) -> Effect? {
  mine = own else {
    return match theirs.content {
      :logged(_) => :addition
      :deleted(_) => :deleted_list_only
      :erased(_) => none
      :settings(_) => :first_settings
    }
  }

  settled = settle(mine, theirs) else return :disagreement
  if settled.content.is_like(mine.content) { return none }
  match (mine.content, settled.content) {
    (:logged(_), :logged(_)) => :correction
    (:logged(_), :deleted(_)) => :deletion
    (:logged(_), :erased(_)) => :logged_erased
    (:deleted(_), :erased(_)) => :deleted_erased
    (:deleted(_) | :erased(_), :logged(_)) => :restoration
    (:erased(_), :deleted(_)) => :back_among_deleted
    (:deleted(_), :deleted(_)) => :deleted_list_only
    else => :new_settings
  }
}

pub data Difference { subject: Subject, effect: Effect, own: Content?, theirs: Content }

// All that merging the backup would do.
pub fn differences(log: Log, backup: Log) -> List<Difference> {
  claim every subject, theirs in backup.versions {
    if effect_of(log.versions.get(subject), theirs) is some(effect) {
      any it in result { it.subject == subject and it.effect == effect }
    }
  }

  claim every it in result {
    backup.versions.get(it.subject) is some(theirs)
      and it.effect == effect_of(log.versions.get(it.subject), theirs)
      and it.theirs == theirs.content
      and it.own == log.versions.get(it.subject)?.content
  }

  var found = List<Difference>()
  for subject, theirs in backup.versions {
    own: read Version? = log.versions.get(subject)
    effect = effect_of(own, theirs) else continue
    found.push(Difference { subject, effect, own: own?.content, theirs: theirs.content })
  }

  found
}

// `merge` gives each drive, and the settings, what `merge_one` does. So the rest is claimed of
// that. Before it merges, the page sees that each disagreement has an answer, and picks a new id.
spec fn is_ready(own: Version, theirs: Version, answer: Side?, change: Text) -> Bool {
  if disagree(own, theirs) {
    answer is not none and not own.changes.has(change) and not theirs.changes.has(change)
  }
}

// Dad merges Mom's backup, and she merges his next one, with nothing to answer.
pub proof fn a_swap_leaves_both_alike(dads: Version?, moms: Version, answer: Side?, change: Text) {
  require if dads is some(own) { is_ready(own, moms, answer, change) }
  require merge_one(dads, moms, answer, change) returns _

  spec his = merge_one(dads, moms, answer, change)

  require merge_one(moms, his, none, change) returns _

  spec hers = merge_one(moms, his, none, change)
  claim not disagree(moms, his)
  claim hers.content.is_like(his.content) and hers.changes == his.changes

  prove his.changes.has_all(moms.changes)
  prove his.content.is_like(his.content)
  if not his.is_made_from(moms) {
    prove moms.changes.has_all(his.changes)
    if not moms.content.is_like(his.content) {
      prove dads is some(own) and identical(his.content, own.content)
      prove dads is some(own) and not own.is_made_from(moms) and not moms.is_made_from(own)
      prove dads is some(own) and own.changes == moms.changes
      prove dads is some(own) and own.changes.size == moms.changes.size
      prove his.changes.size == moms.changes.size
      prove identical(hers.content, his.content)
    }
  }
}

// A version's result still stands, unless the rival was made from it or was chosen over it.
spec fn is_accounted_for(
  version: Version,
  rival: Version,
  is_rival_chosen: Bool,
  merged: Version,
) -> Bool {
  (every it in version.changes { merged.changes.has(it) })
    and (merged.content.is_like(version.content)
      or (are_both_deleted(version, rival) and merged.content == rival.content)
      or (is_erased_by(version, rival) and merged.content == rival.content)
      or (rival.is_made_from(version) and merged.content == rival.content)
      or (disagree(version, rival) and is_rival_chosen and merged.content == rival.content))
}

pub proof fn no_change_is_discarded(own: Version, theirs: Version, answer: Side?, change: Text) {
  require is_ready(own, theirs, answer, change) and merge_one(own, theirs, answer, change) returns _

  spec merged = merge_one(own, theirs, answer, change)
  claim is_accounted_for(own, theirs, answer == :backup, merged)
  claim is_accounted_for(theirs, own, answer == :here, merged)
}

pub proof fn merging_again_changes_nothing(
  own: Version?,
  theirs: Version,
  answer: Side?,
  change: Text,
) {
  require if own is some(mine) { is_ready(mine, theirs, answer, change) }
  require merge_one(own, theirs, answer, change) returns _

  spec once = merge_one(own, theirs, answer, change)

  require merge_one(once, theirs, none, change) returns _

  claim merge_one(once, theirs, none, change) == once
  claim not disagree(once, theirs)
}

// Unless it's shown first, a backup alters nothing that the log has, but a deleted drive's details.
pub proof fn nothing_is_altered_unseen(own: Version, theirs: Version, answer: Side?, change: Text) {
  require effect_of(own, theirs) returns _ and merge_one(own, theirs, answer, change) returns _

  spec merged = merge_one(own, theirs, answer, change)
  claim (effect_of(own, theirs) == :disagreement) == disagree(own, theirs)
  claim if not (effect_of(own, theirs)?.needs_look else false) {
    merged.content.is_like(own.content) or are_both_deleted(merged, own)
  }
}

// An erased drive comes back only from a version that was made from the erasure, or by a choice.
pub proof fn an_erased_drive_stays_erased(
  own: Version,
  theirs: Version,
  answer: Side?,
  change: Text,
) {
  require own.content is :erased(_) and merge_one(own, theirs, answer, change) returns _
  claim merge_one(own, theirs, answer, change).content is :erased(_)
    or theirs.is_made_from(own)
    or (disagree(own, theirs) and answer == :backup)
}

// An erasure takes a logged drive only if it was made from that version, or by a choice.
pub proof fn an_erasure_spares_what_it_never_saw(
  own: Version,
  theirs: Version,
  answer: Side?,
  change: Text,
) {
  require own.content is :logged(_) and theirs.content is :erased(_)
  require merge_one(own, theirs, answer, change) returns _
  claim theirs.is_made_from(own)
    or answer == :backup
    or merge_one(own, theirs, answer, change).content == own.content
}
