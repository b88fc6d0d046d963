// The settings as the form's fields, which is also how two tabs' changes to them are combined.
import time { Date }
import ./profile { Profile }
import ./progress { Cap, Hours, Requirements }
import ./sun { NightRule, Place }

pub data ProfileDraft {
  learner: Text,
  permit: Text,
  home: Place?,
  total_hours: Hours?,
  day_hours: Hours?,
  night_hours: Hours?,
  bad_weather_hours: Hours?,
  daily_cap: Cap?,
  night_rule: NightRule,
  finish_by: Date?,
}

// With nothing saved, this is a blank form with the usual requirements.
pub fn ProfileDraft.of(saved: Profile?) -> ProfileDraft {
  required = saved?.required else Requirements {}
  ProfileDraft {
    learner: saved?.learner else "",
    permit: saved?.permit else "",
    home: saved?.home,
    total_hours: required.total_hours,
    day_hours: required.day_hours,
    night_hours: required.night_hours,
    bad_weather_hours: required.bad_weather_hours,
    daily_cap: required.daily_cap,
    night_rule: required.night_rule,
    finish_by: required.finish_by,
  }
}

// It's none without a home town. Hours that are blank count as 0.
pub fn ProfileDraft.profile(self) -> Profile? {
  required = Requirements {
    total_hours: @total_hours else 0,
    day_hours: @day_hours else 0,
    night_hours: @night_hours else 0,
    bad_weather_hours: @bad_weather_hours else 0,
    daily_cap: @daily_cap,
    night_rule: @night_rule,
    finish_by: @finish_by,
  }

  Profile { learner: @learner, permit: @permit, home: try @home, required }
}

// Takes in what another tab has stored, in each field that hasn't been changed here since `was`. An
// open form does this, and so do settings whose save has failed.
pub fn ProfileDraft.follow(self, was: ProfileDraft, now: ProfileDraft) -> ProfileDraft {
  ProfileDraft {
    learner: own_if_changed(@learner, was.learner, now.learner),
    permit: own_if_changed(@permit, was.permit, now.permit),
    home: own_if_changed(@home, was.home, now.home),
    total_hours: own_if_changed(@total_hours, was.total_hours, now.total_hours),
    day_hours: own_if_changed(@day_hours, was.day_hours, now.day_hours),
    night_hours: own_if_changed(@night_hours, was.night_hours, now.night_hours),
    bad_weather_hours: own_if_changed(
      @bad_weather_hours, was.bad_weather_hours, now.bad_weather_hours,
    ),
    daily_cap: own_if_changed(@daily_cap, was.daily_cap, now.daily_cap),
    night_rule: own_if_changed(@night_rule, was.night_rule, now.night_rule),
    finish_by: own_if_changed(@finish_by, was.finish_by, now.finish_by),
  }
}

fn own_if_changed<T: Equal + Copy + Owned>(own: T, was: T, now: T) -> T {
  if own == was { now } else { own }
}
