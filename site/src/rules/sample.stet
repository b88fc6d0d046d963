// A made-up log, for looking around before starting a real one.
import time { Date }
import ./clocks
import ./conditions { Condition }
import ./drive { Drive }
import ./drive_draft { DriveDraft }
import ./moments { time_of }
import ./profile { Profile }
import ./progress { Requirements }
import ./sun { Place }
import ./versions { Content, Log, Version }

pub const home = Place {
  name: "Columbus, OH",
  latitude: 39.96,
  longitude: -83.0,
  zone: "America/New_York",
}

// Evening drives go by the sunset, so that the sample has night hours in every season.
type Start = hour(Int) | after_sunset(minutes: Int)

data Lesson {
  start: Start,
  minutes: Int,
  met: List<Condition>,
  helped: List<Condition>,
  notes: Text,
}

fn lesson(
  start: Start,
  minutes: Int,
  met: List<Condition>,
  helped: List<Condition> = [],
  notes: Str = "",
) -> Lesson {
  Lesson { start, minutes, met, helped, notes }
}

const days_between_lessons = 4

const lessons: List<Lesson> = [
  lesson(:hour(10), 40, [:parking_lot, :stops], [:stops], "First time at the wheel!"),
  lesson(:hour(11), 50, [:parking_lot, :stops, :reversing], [:reversing]),
  lesson(:hour(14), 60, [:parking_lot, :reversing, :bay_parking]),
  lesson(:hour(9), 45, [:side_streets, :stops], [:side_streets], "A bit close to parked cars."),
  lesson(:hour(15), 60, [:side_streets, :stops, :intersections]),
  lesson(:hour(8), 30, [:side_streets, :intersections], notes: "To school."),
  lesson(:hour(13), 75, [:side_streets, :three_point_turn, :reversing]),
  lesson(:hour(10), 110, [:country_roads, :intersections]),
  lesson(:hour(8), 30, [:side_streets, :intersections], notes: "To school."),
  lesson(:hour(14), 80, [:main_roads, :lane_changes], [:lane_changes], "Check the blind spot."),
  lesson(:after_sunset(-35), 70, [:side_streets, :stops, :intersections], [:darkness]),
  lesson(:hour(11), 95, [:main_roads, :lane_changes, :intersections]),
  lesson(:hour(15), 50, [:side_streets, :rain, :stops]),
  lesson(:after_sunset(40), 55, [:side_streets, :intersections]),
  lesson(:hour(9), 165, [:country_roads, :hill_start], notes: "To Grandma's and back."),
  lesson(:hour(8), 35, [:main_roads, :rain, :intersections], notes: "To school."),
  lesson(:after_sunset(-45), 105, [:main_roads, :lane_changes, :roundabouts]),
  lesson(:hour(13), 85, [:side_streets, :hill_start, :roundabouts]),
  lesson(:after_sunset(75), 65, [:country_roads, :intersections], notes: "Braked for a deer."),
  lesson(:hour(10), 100, [:main_roads, :roundabouts, :crossing_turns]),
  lesson(:after_sunset(-50), 85, [:main_roads, :stops, :lane_changes]),
  lesson(:hour(14), 60, [:side_streets, :parallel_parking], [:parallel_parking]),
]

pub fn log(today: Date) -> Log {
  required = Requirements {
    day_hours: 35,
    bad_weather_hours: 5,
    daily_cap: 120,
    finish_by: today.plus_days(111),
  }

  settings = Content.settings(Profile { learner: "Maya Rivera", home, required })
  contents = drives(today).map(it => Content.logged(it)) + [settings]
  Log.of(contents.map(content => Version { content }))
}

// The last drive was yesterday.
fn drives(today: Date) -> List<Drive> {
  List.filled_by(lessons.size, i => {
    days_ago = 1 + (lessons.size - 1 - i) * days_between_lessons
    lessons[i].drive("sample-{i}", today.plus_days(-days_ago) else today)
  })
}

fn Lesson.drive(self, id: Str, date: Date) -> Drive {
  from = match @start {
    :hour(hour) => hour * 60
    :after_sunset(minutes) => clocks.daylight_on(date, home, :sunset)[0].to + minutes
  }

  supervisor = if date.weekday() % 2 == 0 { "Sam Rivera" } else { "Ana Rivera" }
  var draft = DriveDraft {
    id,
    place: home,
    date,
    from: time_of(from),
    to: time_of(from + @minutes),
    supervisor,
    notes: @notes,
  }

  for condition in @met { draft.toggle(condition) }
  for condition in @helped { draft.toggle_help(condition) }
  draft.sketch() catch _ { panic("a sample drive isn't valid") }
}
