import ../logbook
import ../rules/conditions { Condition, Kind }
import ../rules/experience { handles }
import ../rules/ledger { Line }
import ../rules/profile { Profile }
import ../rules/suggestions { suggestions, waits_for }
import ./plan_card { PlanCard, log_plan }

pub view NextDrive(profile: Profile) {
  var weather = Condition.dry

  <section class="panel next-drive">
    <header>
      <h2>"Next drive"</h2>
      <select aria-label="Weather outside" style.width="auto" value={edit @weather}>
        for choice in Kind.weather.conditions() {
          <option value={choice.name}>"Weather: {choice.label}"</option>
        }
      </select>
    </header>
    // The key goes back to the best idea after a change of weather, or another drive.
    <Ideas key="{@weather.name} {logbook.lines.size}" weather={@weather} profile={profile}/>
  </section>
}

view Ideas(weather: Condition, profile: Profile) {
  var skipped = 0
  live ideas = suggestions(logbook.lines, weather)

  if @ideas.is_empty() {
    <p class="empty">{explain_none(logbook.lines, weather)}</p>
  } else {
    plan = @ideas[@skipped % @ideas.size]
    <div aria-live="polite"><PlanCard plan={plan} profile={profile}/></div>
    <div class="row">
      <button on.click={log_plan(plan, profile)}>"Log this drive"</button>
      if @ideas.size > 1 {
        <button class="ghost" on.click={@skipped += 1}>"Another idea"</button>
        <small class="muted end">"{@skipped % @ideas.size + 1} of {@ideas.size}"</small>
      }
    </div>
  }
}

fn explain_none(lines: [Line], weather: Condition) -> Text {
  if lines.is_empty() {
    return "Suggestions build on what's been managed without help, so they begin once the first drive is logged."
  }

  if waits_for(lines, weather) is some(first) {
    return "Leave {weather.label.lower_ascii()} for later, and get used to {first.label.lower_ascii()} first."
  }

  if Condition.all.all(it => handles(lines, it)) {
    "Every combination in this weather has been managed without help."
  } else {
    "No drive in this weather adds just one new thing. Try other weather, or look under Skills."
  }
}
