// How the page writes lengths of time and names its drives.
import locale
import ../rules/conditions { Condition }
import ../rules/drive { Drive }

pub fn length(minutes: Int) -> Text {
  if minutes < 60 { return "{minutes} min" }
  if minutes % 60 == 0 { "{minutes / 60} h" } else { "{minutes / 60} h {minutes % 60} min" }
}

// For columns of figures.
pub fn hours_and_minutes(minutes: Int) -> Text { "{minutes / 60}:{(minutes % 60).zero_pad(2)}" }

pub fn times(drive: Drive) -> Text {
  "{locale.time(drive.start.time())} – {locale.time(drive.end.time())}"
}

pub fn when(drive: Drive) -> Text {
  "{locale.date(drive.start.date(), :month_and_day)}, {locale.time(drive.start.time())}"
}

pub fn name_drive(drive: Drive) -> Text { "the drive of {when(drive)}" }

pub fn name_drives(drives: [Drive]) -> Text { locale.list(drives.map(name_drive)) }

pub fn sentence_about(drive: Drive, rest: Str) -> Text { "The drive of {when(drive)} {rest}" }

pub fn labels(conditions: [Condition]) -> Text { conditions.map(it => it.label).join(", ") }

pub fn combination(conditions: [Condition]) -> Text {
  conditions[0].label + conditions[1..].map(it => " + {it.label.lower_ascii()}").join("")
}

expect [0, 59, 60, 125].map(length) == ["0 min", "59 min", "1 h", "2 h 5 min"]
expect [5, 600].map(hours_and_minutes) == ["0:05", "10:00"]
expect combination([:merging, :darkness]) == "Merging + darkness"
