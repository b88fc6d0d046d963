// The drives by date and time of day, over the changing daylight at home.
import locale
import time { Date }
import ../logbook
import ../rules/clocks
import ../rules/ledger { Line }
import ../rules/moments { minutes_per_day, time_of }
import ../rules/profile { Profile }
import ../today
import ./words

const fewest_days = 28
const most_days = 180

// One leg of a drive. A unit across is a day, and a unit down is a minute.
data Bar { column: Int, from: Int, minutes: Int, is_dark: Bool, tip: Text }

pub view SunChart(profile: Profile) {
  live last_day = today.at(profile.home).day()
  live earliest = logbook.lines.first()?.drive.start.day() else @last_day
  live days = (@last_day - @earliest + 2).clamp(fewest_days, most_days)
  live first_day = @last_day - @days + 1

  <section class="panel sun-chart">
    <header>
      <h2>"Around the clock"</h2>
      <small class="muted">"Drives in the last {@days} days"</small>
    </header>
    <div class="plot">
      <div class="hours">
        for hour in [0, 6, 12, 18, 24] { <span>{locale.time(time_of(hour * 60))}</span> }
      </div>
      <div class="field">
        <svg
          viewBox="0 0 {@days} {minutes_per_day}"
          preserveAspectRatio="none"
          role="img"
          aria-label="When each drive was, against daylight and night"
        >
          <path class="daylight" d={daylight_path(profile, @first_day, @days)}/>
          <path class="rules" d="M0 360H{@days}M0 720H{@days}M0 1080H{@days}"/>
          for i, bar in logbook.lines.flat_map(line => bars(line, @first_day)) key i {
            <path
              class="bar"
              class.at-night={bar.is_dark}
              d="M{bar.column}.5 {bar.from}v{bar.minutes}"
              data-tip={bar.tip}
            />
          }
        </svg>
      </div>
      <div class="dates">
        for day in [@first_day, (@first_day + @last_day) / 2, @last_day] {
          <span>{locale.date(Date.from_day_number(day), :month_and_day)}</span>
        }
      </div>
    </div>
    <p class="key muted"><span>"In daylight"</span><span class="at-night">"At night"</span></p>
  </section>
}

fn daylight_path(profile: Profile, first_day: Int, days: Int) -> Text {
  var path = ""
  for column in 0..days {
    date = Date.from_day_number(first_day + column)
    for span in clocks.daylight_on(date, profile.home, profile.required.night_rule) {
      path.add("M{column} {span.from}h1V{span.to}h-1z")
    }
  }

  path
}

fn bars(line: Line, first_day: Int) -> List<Bar> {
  var found = List<Bar>(), minute: Int = line.drive.start.at
  for leg in line.legs {
    light = if leg.is_dark { "at night" } else { "in daylight" }
    tip = "{words.when(line.drive)}: {words.length(leg.minutes)} {light}"
    found.push(Bar {
      column: leg.day - first_day,
      from: (minute + line.drive.offset_at(minute)) % minutes_per_day,
      minutes: leg.minutes,
      is_dark: leg.is_dark,
      tip,
    })

    minute += leg.minutes
  }

  found.filter(bar => bar.column >= 0)
}
