// The settings: who is learning, where, and what her license needs.
import ./progress { Requirements }
import ./sun { Place }

pub data Profile { learner: Text, permit: Text = "", home: Place, required: Requirements }

// Takes in what another tab has stored, in each field that hasn't been changed here. `before` is
// none if this was typed into a blank form.
pub fn Profile.follow(self, before: Profile?, now: Profile) -> Profile {
  was = before else Profile { learner: "", home: now.home, required: Requirements {} }
  Profile {
    learner: newest(@learner, was.learner, now.learner),
    permit: newest(@permit, was.permit, now.permit),
    home: newest(@home, was.home, now.home),
    required: follow_requirements(@required, was.required, now.required),
  }
}

fn follow_requirements(here: Requirements, was: Requirements, now: Requirements) -> Requirements {
  Requirements {
    total_hours: newest(here.total_hours, was.total_hours, now.total_hours),
    day_hours: newest(here.day_hours, was.day_hours, now.day_hours),
    night_hours: newest(here.night_hours, was.night_hours, now.night_hours),
    bad_weather_hours: newest(here.bad_weather_hours, was.bad_weather_hours, now.bad_weather_hours),
    daily_cap: newest(here.daily_cap, was.daily_cap, now.daily_cap),
    night_rule: newest(here.night_rule, was.night_rule, now.night_rule),
    finish_by: newest(here.finish_by, was.finish_by, now.finish_by),
  }
}

pub fn newest<T: Equal + Copy + Owned>(here: T, was: T, now: T) -> T {
  if here == was { now } else { here }
}
