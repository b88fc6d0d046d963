// Sets two versions of a drive, or of the settings, side by side in words.
import locale
import ../rules/conditions { Condition }
import ../rules/drive { Drive }
import ../rules/drive_draft { DriveDraft }
import ../rules/merging { Side }
import ../rules/profile { Profile }
import ../rules/sun { Place }
import ../rules/versions { Content }
import ./words

pub data Fact { key label: Text, here: Text, backup: Text, differs: Bool }

pub fn Fact.on_side(self, side: Side) -> Text {
  if side == :here { @here } else { @backup }
}

pub fn compare(here: Content, backup: Content) -> List<Fact> {
  if (here, backup) is (:settings(a), :settings(b)) { return settings_facts(a, b) }
  if here.drive() is some(a) and backup.drive() is some(b) { return drive_facts(a, b) }
  panic("a drive was compared with the settings")
}

fn drive_facts(here: Drive, backup: Drive) -> List<Fact> {
  (a, b) = (DriveDraft.shown(here), DriveDraft.shown(backup))
  [
    fact("Date", here.start.date(), backup.start.date(), it => locale.date(it)),
    fact("Time", words.times(here), words.times(backup), or_none),
    place_fact("Near", here.place, backup.place),
    fact("Met", a.met, b.met, labels),
    fact("Help with", a.helped, b.helped, labels),
    fact("Supervisor", a.supervisor, b.supervisor, or_none),
    fact("Notes", a.notes, b.notes, or_none),
  ]
}

fn settings_facts(here: Profile, backup: Profile) -> List<Fact> {
  (a, b) = (here.required, backup.required)
  [
    fact("Learner", here.learner, backup.learner, or_none),
    fact("Permit number", here.permit, backup.permit, or_none),
    place_fact("Home town", here.home, backup.home),
    fact("Total hours", a.total_hours, b.total_hours, it => "{it}"),
    fact("Daylight hours", a.day_hours, b.day_hours, it => "{it}"),
    fact("Night hours", a.night_hours, b.night_hours, it => "{it}"),
    fact("Bad weather hours", a.bad_weather_hours, b.bad_weather_hours, it => "{it}"),
    fact("Night lasts", a.night_rule, b.night_rule, it => "{it.label}"),
    fact("Daily cap", a.daily_cap, b.daily_cap, it => it.map(cap => "{cap} min") else "none"),
    fact("Finish by", a.finish_by, b.finish_by, it => it.map(day => locale.date(day)) else "none"),
  ]
}

fn fact<T: Equal>(label: Str, here: T, backup: T, show: fn(T) -> Text) -> Fact {
  Fact { label, here: show(here), backup: show(backup), differs: here != backup }
}

// Coordinates take the time zone of the device where they were typed, so a name may not be enough.
fn place_fact(label: Str, here: Place, backup: Place) -> Fact {
  if here == backup or here.name != backup.name { return fact(label, here, backup, it => it.name) }
  fact(label, here, backup, it => "{it.name} ({it.zone} time, at {it.latitude}, {it.longitude})")
}

fn labels(conditions: List<Condition>) -> Text { or_none(words.labels(conditions)) }

fn or_none(text: Text) -> Text {
  if text.is_empty() { "none" } else { text }
}
