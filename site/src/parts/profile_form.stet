import router
import unicode
import ../rules/profile { Profile }
import ../rules/profile_draft { ProfileDraft }
import ../rules/progress { Cap, Hours, Requirements }
import ../rules/sun { NightRule, Place }
import ./place_picker { PlacePicker }

// The learner and her requirements, for a new log or for the settings.
pub view ProfileForm(saved: Profile?, submit_label: Str, on.save: Profile) {
  var draft = ProfileDraft.of(saved)
  var unchanged = ProfileDraft.of(saved)
  var has_tried = false

  task follow_other_tabs {
    restart on saved

    @draft = @draft.follow(@unchanged, ProfileDraft.of(saved))
    @unchanged = ProfileDraft.of(saved)
  }

  task guard_changes {
    run while @draft != @unchanged

    await router.ask_before_leaving("Leave without saving the settings?")
  }

  live problem: Text? = if unicode.trim(@draft.learner).is_empty() {
    "Enter the learner's name."
  } else if @draft.home is none {
    "Pick a home town from the list, so that the log knows when it gets dark."
  } else if (@draft.total_hours else 0) == 0 {
    "Enter the total hours that the license needs."
  } else {
    none
  }

  fn submit() {
    @has_tried = true
    if @problem is not none { return }

    typed = @draft.profile() else return
    profile = Profile {
      ..typed,
      learner: unicode.trim(typed.learner),
      permit: unicode.trim(typed.permit),
    }

    @draft = ProfileDraft.of(profile)
    on.save(profile)
  }

  <form class="panel" on.submit={submit()}>
    <h2>"The learner"</h2>
    <div class="field-row">
      <label>"Learner's name" <input value={edit @draft.learner}/></label>
      <label>"Permit number" <input placeholder="Optional" value={edit @draft.permit}/></label>
    </div>
    <PlacePicker label="Home town" place={edit @draft.home}/>
    <small class="muted">
      "The town gives the times of sunrise and sunset, and is never sent to a server."
    </small>
    <hr/>
    <hgroup>
      <h2>"What the license needs"</h2>
      <p>"The rules differ from place to place, so copy these from your licensing office."</p>
    </hgroup>
    <div class="field-row">
      <label>"Total hours" <input inputmode="numeric" value={edit @draft.total_hours}/></label>
      <label>"Daylight hours" <input inputmode="numeric" value={edit @draft.day_hours}/></label>
      <label>"Night hours" <input inputmode="numeric" value={edit @draft.night_hours}/></label>
      <label>
        "Bad weather hours" <input inputmode="numeric" value={edit @draft.bad_weather_hours}/>
      </label>
    </div>
    <label>
      "Night lasts"
      <select value={edit @draft.night_rule}>
        for rule in NightRule.all { <option value={rule.name}>{rule.label}</option> }
      </select>
    </label>
    <div class="field-row">
      <label>
        "Daily cap, in minutes"
        <input inputmode="numeric" placeholder="No cap" value={edit @draft.daily_cap}/>
      </label>
      <label>"Finish by" <input type="date" value={edit @draft.finish_by}/></label>
    </div>
    if @has_tried and @problem is some(problem) {
      <p class="alert danger" role="alert">{problem}</p>
    }
    <footer><button class="primary">{submit_label}</button></footer>
  </form>
}
