import router
import time { Date }
import unicode
import ../rules/profile { Profile, newest }
import ../rules/progress { Cap, Hours, Requirements }
import ../rules/sun { NightRule, Place }
import ./place_picker { PlacePicker }

// A profile while it's being filled in.
data Draft {
  learner: Text,
  permit: Text,
  home: Place?,
  total_hours: Hours?,
  day_hours: Hours?,
  night_hours: Hours?,
  bad_weather_hours: Hours?,
  daily_cap: Cap?,
  night_rule: NightRule,
  finish_by: Date?,
}

fn Draft.of(saved: Profile?) -> Draft {
  required = saved?.required else Requirements {}
  Draft {
    learner: saved?.learner else "",
    permit: saved?.permit else "",
    home: saved?.home,
    total_hours: required.total_hours,
    day_hours: required.day_hours,
    night_hours: required.night_hours,
    bad_weather_hours: required.bad_weather_hours,
    daily_cap: required.daily_cap,
    night_rule: required.night_rule,
    finish_by: required.finish_by,
  }
}

// Takes in what another tab has saved, in each field that hasn't been changed here.
fn Draft.follow(self, was: Draft, now: Draft) -> Draft {
  Draft {
    learner: newest(@learner, was.learner, now.learner),
    permit: newest(@permit, was.permit, now.permit),
    home: newest(@home, was.home, now.home),
    total_hours: newest(@total_hours, was.total_hours, now.total_hours),
    day_hours: newest(@day_hours, was.day_hours, now.day_hours),
    night_hours: newest(@night_hours, was.night_hours, now.night_hours),
    bad_weather_hours: newest(@bad_weather_hours, was.bad_weather_hours, now.bad_weather_hours),
    daily_cap: newest(@daily_cap, was.daily_cap, now.daily_cap),
    night_rule: newest(@night_rule, was.night_rule, now.night_rule),
    finish_by: newest(@finish_by, was.finish_by, now.finish_by),
  }
}

// The learner and her requirements, for a new log or for the settings.
pub view ProfileForm(saved: Profile?, submit_label: Str, on.save: Profile) {
  var draft = Draft.of(saved)
  var unchanged = Draft.of(saved)
  var has_tried = false

  task follow_other_tabs {
    restart on saved

    @draft = @draft.follow(@unchanged, Draft.of(saved))
    @unchanged = Draft.of(saved)
  }

  task guard_changes {
    run while @draft != @unchanged

    await router.ask_before_leaving("Leave without saving the settings?")
  }

  live problem: Text? = if unicode.trim(@draft.learner).is_empty() {
    "Enter the learner's name."
  } else if @draft.home is none {
    "Pick a home town from the list, so that the log knows when it gets dark."
  } else if (@draft.total_hours else 0) == 0 {
    "Enter the total hours that the license needs."
  } else {
    none
  }

  fn submit() {
    @has_tried = true
    if @problem is not none { return }

    required = Requirements {
      total_hours: @draft.total_hours else 0,
      day_hours: @draft.day_hours else 0,
      night_hours: @draft.night_hours else 0,
      bad_weather_hours: @draft.bad_weather_hours else 0,
      daily_cap: @draft.daily_cap,
      night_rule: @draft.night_rule,
      finish_by: @draft.finish_by,
    }

    profile = Profile {
      learner: unicode.trim(@draft.learner),
      permit: unicode.trim(@draft.permit),
      home: @draft.home else return,
      required,
    }

    @draft = Draft.of(profile)
    on.save(profile)
  }

  <form class="panel" on.submit={submit()}>
    <h2>"The learner"</h2>
    <div class="field-row">
      <label>"Learner's name" <input value={edit @draft.learner}/></label>
      <label>"Permit number" <input placeholder="Optional" value={edit @draft.permit}/></label>
    </div>
    <PlacePicker label="Home town" place={edit @draft.home}/>
    <small class="muted">
      "The town gives the times of sunrise and sunset, and is never sent to a server."
    </small>
    <hr/>
    <hgroup>
      <h2>"What the license needs"</h2>
      <p>"The rules differ from place to place, so copy these from your licensing office."</p>
    </hgroup>
    <div class="field-row">
      <label>"Total hours" <input inputmode="numeric" value={edit @draft.total_hours}/></label>
      <label>"Daylight hours" <input inputmode="numeric" value={edit @draft.day_hours}/></label>
      <label>"Night hours" <input inputmode="numeric" value={edit @draft.night_hours}/></label>
      <label>
        "Bad weather hours" <input inputmode="numeric" value={edit @draft.bad_weather_hours}/>
      </label>
    </div>
    <label>
      "Night lasts"
      <select value={edit @draft.night_rule}>
        for rule in NightRule.all { <option value={rule.name}>{rule.label}</option> }
      </select>
    </label>
    <div class="field-row">
      <label>
        "Daily cap, in minutes"
        <input inputmode="numeric" placeholder="No cap" value={edit @draft.daily_cap}/>
      </label>
      <label>"Finish by" <input type="date" value={edit @draft.finish_by}/></label>
    </div>
    if @has_tried and @problem is some(problem) {
      <p class="alert danger" role="alert">{problem}</p>
    }
    <footer><button class="primary">{submit_label}</button></footer>
  </form>
}
