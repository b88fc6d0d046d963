import ./examples { drive_on, new_york }
import ./profile { Profile }
import ./progress { Requirements }
import ./versions { revise }

type Phone = Int where 0 <= it < 3
type Note = Int where 0 <= it < 3

// What the model knows of a drive or the settings: its note, and whether it's deleted.
data State { note: Int, is_deleted: Bool = false }

// An erased drive is a deleted one whose note is gone.
const erased = State { note: -1, is_deleted: true }

fn State.content(self, is_settings: Bool) -> Content {
  if is_settings {
    return :settings(Profile {
      learner: "Maya",
      permit: "{@note}",
      home: new_york,
      required: Requirements {},
    })
  }

  drive = Drive { ..drive_on(1, "10:00", 60), notes: "{@note}" }
  if self == erased { return :erased(drive.id) }
  if @is_deleted { :deleted(drive) } else { :logged(drive) }
}

// The model keeps one family tree of every change, as a list of each one's parents. A copy names
// the latest changes that it has, and one from before changes were recorded names none.
data Copy { state: State, latest: List<Int> = [] }

fn descends(tree: [List<Int>], from: [Int], ancestor: Int) -> Bool {
  var seen = Set<Int>(), waiting: List<Int> = from
  while waiting.pop() is some(change) {
    if seen.add(change) { waiting.extend(tree[change]) }
  }

  seen.has(ancestor)
}

fn Copy.lacks_a_change_of(self, other: Copy, tree: [List<Int>]) -> Bool {
  other.latest.any(change => not descends(tree, @latest, change))
}

fn changed(edit tree: List<List<Int>>, parents: List<Int>, state: State) -> Copy {
  tree.push(parents)
  Copy { state, latest: [tree.size - 1] }
}

// Every step leaves a backup, and a merge opens the one from `age` steps ago.
type Step =
  | write(Phone, Note)
  | delete_or_restore(Phone)
  | erase(Phone)
  | open(Phone, age: u8, Side)

fn follow(notes: [Note; 3], is_settings: Bool, steps: [Step]) {
  var tree = List<List<Int>>()
  var copies = notes.map(note => Copy { state: State { note } })
  var logs = copies.map(it => Log.of([Version { content: it.state.content(is_settings) }]))
  var backups = List.filled_by(3, i => (copies[i], logs[i]))
  subject = State { note: 0 }.content(is_settings).subject()
  for i, step in steps {
    (:write(phone, _) | :delete_or_restore(phone) | :erase(phone) | :open(phone, _, _)) = step
    own: Copy = copies[phone]
    if step is :open(_, age, side) {
      (theirs, backup) = backups[backups.size - 1 - Int(age) % backups.size]
      (is_behind, is_ahead) =
        (own.lacks_a_change_of(theirs, tree), theirs.lacks_a_change_of(own, tree))
      are_deleted = own.state.is_deleted and theirs.state.is_deleted
      is_asked = is_behind == is_ahead and own.state != theirs.state and not are_deleted
      found = differences(logs[phone], backup)
      expect found.any(it => it.effect == :disagreement) == is_asked

      logs[phone] = merge(logs[phone], backup, Map.of([side], it => (subject, it)), "{i}")
      both = Set.of(own.latest + theirs.latest).keys()
      copies[phone] = if is_asked {
        changed(edit tree, both, if side == :here { own.state } else { theirs.state })
      } else if is_behind != is_ahead {
        if is_behind { theirs } else { own }
      } else if own.state == erased or theirs.state == erased {
        Copy { state: erased, latest: both }
      } else {
        // The ticket leaves open whose details two deletions keep.
        kept = [own.state, theirs.state].first_where(
          it => it.content(is_settings) == logs[phone].versions.get(subject)?.content
        )
        Copy { state: kept else panic("neither version was kept"), latest: both }
      }

      if (own.state == erased) != (copies[phone].state == erased) {
        expect found.any(it => it.effect.needs_look)
      }

      expect found.is_empty() == (not is_asked and copies[phone].state == own.state)
      expect differences(logs[phone], backup).is_empty()
      expect merge(logs[phone], backup, Map(), "again") == logs[phone]
      expect differences(merge(backup, logs[phone], Map(), "back"), logs[phone]).is_empty()
    } else {
      state = match step {
        _ if own.state == erased => erased
        :erase(_) => if own.state.is_deleted { erased } else { own.state }
        :write(_, note) => State { note }
        else => State { ..own.state, is_deleted: not is_settings and not own.state.is_deleted }
      }

      if state != own.state { copies[phone] = changed(edit tree, own.latest, state) }
      logs[phone] =
        Log.of([revise(logs[phone].versions.get(subject), state.content(is_settings), "{i}")])
    }

    expect logs[phone].versions.get(subject)?.content == copies[phone].state.content(is_settings)
    backups.push((copies[phone], logs[phone]))
  }
}

test "three phones that open any backups in any order agree with a family tree of the changes" (
  notes: [Note; 3],
  is_settings: Bool,
  steps: List<Step>,
) {
  follow(notes, is_settings, steps)
}

test "two phones that answer one disagreement differently disagree again" {
  follow([0, 0, 0], false, [
    :write(0, 1), :write(1, 2), :open(0, 0, :here), :open(1, 2, :here), :open(0, 0, :backup),
  ])
}

test "an erasure meets every other change to its drive, from either side" {
  dads: List<Step> = each(
    List<Step>(),
    [:write(1, 1)],
    [:delete_or_restore(1)],
    [:write(1, 1), :delete_or_restore(1)],
    [:delete_or_restore(1), :delete_or_restore(1)],
    [:delete_or_restore(1), :erase(1)],
  )
  moms: List<Step> = [:delete_or_restore(0), :erase(0)]
  side = each(Side.all)
  follow([0, 0, 0], false, dads + moms + [:open(1, 0, side), :open(0, 0, side)])
  follow([0, 0, 0], false, moms + dads + [:open(0, 0, side), :open(1, 0, side)])

  // Dad may keep the drive, and then delete it.
  follow(
    [0, 0, 0],
    false,
    dads + moms + [:open(1, 0, side), :delete_or_restore(1), :open(0, 0, side)],
  )
}

test "two deletions keep the details of the one that was corrected, whoever merges" {
  first = Version { content: State { note: 1 }.content(false) }
  plain = revise(first, State { note: 1, is_deleted: true }.content(false), "a")
  gone = State { note: each(0, 2), is_deleted: true }
  corrected =
    revise(revise(first, State { note: gone.note }.content(false), "b"), gone.content(false), "c")
  expect settle(plain, corrected)?.content == corrected.content
  expect settle(corrected, plain) == settle(plain, corrected)
}
