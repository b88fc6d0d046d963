import time { Date }
import unicode
import ../logbook { Profile }
import ../rules/progress { Cap, Hours, Requirements }
import ../rules/sun { NightRule, Place }
import ./place_picker { PlacePicker }

// The learner and her requirements, for a new log or for the settings.
pub view ProfileForm(saved: Profile?, submit_label: Str, on.save: Profile) {
  live first = saved?.required else Requirements {}
  var learner: Text = saved?.learner else ""
  var permit: Text = saved?.permit else ""
  var home: Place? = saved?.home
  var total_hours: Hours? = @first.total_hours
  var day_hours: Hours? = @first.day_hours
  var night_hours: Hours? = @first.night_hours
  var bad_weather_hours: Hours? = @first.bad_weather_hours
  var daily_cap: Cap? = @first.daily_cap
  var night_rule = @first.night_rule
  var finish_by: Date? = @first.finish_by
  var has_tried = false

  live problem: Text? = if unicode.trim(@learner).is_empty() {
    "Enter the learner's name."
  } else if @home is none {
    "Pick a home town from the list, so that the log knows when it gets dark."
  } else if (@total_hours else 0) == 0 {
    "Enter the total hours that the license needs."
  } else {
    none
  }

  fn submit() {
    @has_tried = true
    if @problem is not none { return }

    required = Requirements {
      total_hours: @total_hours else 0,
      day_hours: @day_hours else 0,
      night_hours: @night_hours else 0,
      bad_weather_hours: @bad_weather_hours else 0,
      daily_cap: @daily_cap,
      night_rule: @night_rule,
      finish_by: @finish_by,
    }

    on.save(Profile {
      learner: unicode.trim(@learner),
      permit: unicode.trim(@permit),
      home: @home else return,
      required,
    })
  }

  <form class="panel" on.submit={submit()}>
    <h2>"The learner"</h2>
    <div class="field-row">
      <label>"Learner's name" <input value={edit @learner}/></label>
      <label>"Permit number" <input placeholder="Optional" value={edit @permit}/></label>
    </div>
    <PlacePicker label="Home town" place={edit @home}/>
    <small class="muted">
      "The town gives the times of sunrise and sunset, and stays on this device."
    </small>
    <hr/>
    <hgroup>
      <h2>"What the license needs"</h2>
      <p>"The rules differ from place to place, so copy these from your licensing office."</p>
    </hgroup>
    <div class="field-row">
      <label>"Total hours" <input inputmode="numeric" value={edit @total_hours}/></label>
      <label>"Daylight hours" <input inputmode="numeric" value={edit @day_hours}/></label>
      <label>"Night hours" <input inputmode="numeric" value={edit @night_hours}/></label>
      <label>
        "Bad weather hours" <input inputmode="numeric" value={edit @bad_weather_hours}/>
      </label>
    </div>
    <label>
      "Night lasts"
      <select value={edit @night_rule}>
        for rule in NightRule.all { <option value={rule.name}>{rule.label}</option> }
      </select>
    </label>
    <div class="field-row">
      <label>
        "Daily cap, in minutes"
        <input inputmode="numeric" placeholder="No cap" value={edit @daily_cap}/>
      </label>
      <label>"Finish by" <input type="date" value={edit @finish_by}/></label>
    </div>
    if @has_tried and @problem is some(problem) {
      <p class="alert danger" role="alert">{problem}</p>
    }
    <footer><button class="primary">{submit_label}</button></footer>
  </form>
}
