// The log on paper, for the supervisors and the learner to sign.
import icons { Icon }
import locale
import time { Date }
import unicode
import ../logbook
import ../parts/words
import ../rules/conditions { Kind }
import ../rules/drive { Drive }
import ../rules/ledger { Line }
import ../rules/profile { Profile }
import ../rules/progress { Goal, Progress, Requirements }
import ../today

pub view Sheet(profile: Profile) {
  live progress = Progress.of(logbook.lines, profile.required)

  <main class="flow">
    <header class="tools">
      <hgroup>
        <h1>"Log for signing"</h1><p>"Print it, or save it as a PDF from the print dialog."</p>
      </hgroup>
      <button disabled={logbook.lines.is_empty()} on.click={Window.print()}>
        <Icon name={icons.printer}/>"Print the log"
      </button>
    </header>
    <div class="desk">
      <article class="paper light">
        <h2>
          "Supervised driving log" if logbook.is_sample { " (sample)" }
        </h2>
        <dl class="facts">
          <div><dt>"Learner"</dt><dd>{profile.learner}</dd></div>
          <div><dt>"Permit number"</dt><dd>{profile.permit}</dd></div>
          <div><dt>"Home"</dt><dd>{profile.home.name}</dd></div>
          <div><dt>"As of"</dt><dd>{locale.date(today.at(profile.home).date())}</dd></div>
          for goal in @progress.goals() {
            <div><dt>"{goal.measure.label} credit"</dt><dd>{describe_goal(goal)}</dd></div>
          }
        </dl>
        <Entries progress={@progress} has_cap={profile.required.daily_cap is not none}/>
        <div class="closing">
          <p class="method">{describe_method(profile.required)}</p>
          <p>
            "By signing, we confirm that this is a true record of the drives that we took part in."
          </p>
          for (name, minutes) in supervisors(logbook.lines) key name {
            <Signature who="{name}, supervisor for {words.length(minutes)} of credit"/>
          }
          <Signature who="{profile.learner}, learner"/>
        </div>
      </article>
    </div>
  </main>
}

view Entries(progress: Progress, has_cap: Bool) {
  <table>
    <thead>
      <tr>
        <th>"Date and time"</th><th>"Roads, weather and maneuvers"</th><th>"Supervisor"</th>
        <th class="number">"Length"</th>
        <th class="number">"Day credit"</th>
        <th class="number">"Night credit"</th>
        <th class="initials">"Initials"</th>
      </tr>
    </thead>
    <tbody>
      for line in logbook.lines key line.drive.id { <EntryRow line={line} has_cap={has_cap}/> }
      // A tfoot would be printed again on every page.
      <tr class="totals">
        <th colspan="3" scope="row">
          "Total of {logbook.lines.size.with_noun("drive", "drives")}"
        </th>
        <Minutes count={logbook.drives.sum(it => it.length())}/>
        <Minutes count={progress.day.earned}/>
        <Minutes count={progress.night.earned}/>
        <td></td>
      </tr>
    </tbody>
  </table>
}

view EntryRow(line: Line, has_cap: Bool) {
  <tr>
    <td class="date">
      for i, day in line.days() key day {
        <div>
          if i > 0 { "and " } {locale.date(Date.from_day_number(day))}
        </div>
      }
      <small>{words.times(line.drive)}</small>
    </td>
    <td class="details">
      {list_met(line.drive, [:road, :weather])}
      <small>{list_met(line.drive, [:maneuver])}</small>
      if has_cap and line.days().size > 1 { <div>"Credit: {credit_by_day(line)}."</div> }
      if line.is_overlapping { <em>"No credit, since it overlaps another entry."</em> }
      if line.minutes_over_cap() > 0 {
        <em>"{words.length(line.minutes_over_cap())} over the daily cap."</em>
      }
    </td>
    <td>{line.drive.supervisor}</td>
    <Minutes count={line.drive.length()}/>
    <Minutes count={line.credit().day}/>
    <Minutes count={line.credit().night}/>
    <td class="initials"></td>
  </tr>
}

view Minutes(count: Int) { <td class="number">{words.hours_and_minutes(count)}</td> }

view Signature(who: Str) {
  <div class="signature"><span>{who}</span><span>"Date"</span></div>
}

fn list_met(drive: Drive, kinds: [Kind]) -> Text {
  words.labels(drive.met.filter(it => kinds.has(it.kind)))
}

// Each day has its own cap, so a drive through midnight can earn more than one.
fn credit_by_day(line: Line) -> Text {
  shares = line.days().map(day => {
    date = locale.date(Date.from_day_number(day), :month_and_day)
    "{words.length(line.credit_on(day))} on {date}"
  })

  shares.join(", ")
}

fn describe_goal(goal: Goal) -> Text {
  earned = words.length(goal.earned)
  if goal.needed == 0 { earned } else { "{earned} of {words.length(goal.needed)}" }
}

fn describe_method(required: Requirements) -> Text {
  method = "Night lasts {required.night_rule.label}. Entries that overlap earn no credit."
  cap = required.daily_cap else return method
  "{method} No day earns more than {words.length(cap)}."
}

// Each supervisor's name and credited minutes. "Mom" and "mom" are one person.
fn supervisors(lines: [Line]) -> List<(Text, Int)> {
  var found = Map<Text, (Text, Int)>()
  for line in lines {
    name = line.drive.supervisor
    found.get_or_insert(unicode.name_key(name), (name, 0)).1 += line.credit().total()
  }

  found.values()
}
