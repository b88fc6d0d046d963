import locale
import time { Date }
import ../logbook
import ../parts/goals { Goals }
import ../parts/journey { Journey }
import ../parts/next_drive { NextDrive }
import ../parts/sun_chart { SunChart }
import ../parts/words
import ../rules/ledger { Line }
import ../rules/profile { Profile }
import ../rules/progress { Progress, Requirements }
import ../today

pub view Overview(profile: Profile) {
  live progress = Progress.of(logbook.lines, profile.required)
  live date = today.at(profile.home).date()

  <main class="flow overview">
    <Journey percent={@progress.journey().percent()}>
      <div class="sign">
        <h1>"{profile.learner}'s license"</h1>
        <p class="distance">{describe_distance(@progress)}</p>
        <p>{describe_pace(@progress, logbook.lines, profile.required, @date)}</p>
      </div>
    </Journey>
    <OverlapAlert/>
    if logbook.unreadable_count > 0 {
      <p class="alert danger">
        "{logbook.unreadable_count.with_noun("saved drive", "saved drives")} couldn't be read. "
        "Opening a backup in Settings restores what it has."
      </p>
    }
    <Goals progress={@progress}/>
    <div class="pair">
      <NextDrive profile={profile}/>
      <SunChart profile={profile}/>
    </div>
  </main>
}

fn describe_distance(progress: Progress) -> Text {
  if progress.minutes_left() == 0 {
    "All hours done"
  } else {
    "{words.length(progress.minutes_left())} to go"
  }
}

fn describe_pace(progress: Progress, lines: [Line], required: Requirements, date: Date) -> Text {
  if progress.minutes_left() == 0 { return "The log is ready to print and sign." }

  last_day = required.finish_by else return "{progress.journey().percent()}% of the way there"
  match progress.outlook(lines, required.daily_cap, date, last_day) {
    :date_passed => "The aim was to finish by {locale.date(last_day)}"
    :pace(weekly) => "{words.length(weekly)} a week finishes by {locale.date(last_day)}"
    :capped(earliest) => "The daily cap puts the earliest finish at {locale.date(earliest)}"
  }
}

view OverlapAlert() {
  live count = logbook.lines.count(line => line.is_overlapping)

  if @count > 0 {
    <p class="alert warning">
      <span>
        "{@count} entries overlap, and earn nothing until they're fixed. "
        <a href="?screen=drives&filter=status:Overlaps">"Fix them"</a>
      </span>
    </p>
  }
}
