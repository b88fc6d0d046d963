// The dialog for logging a drive or changing one.
import locale
import page
import router
import widgets/dialog
import ../logbook
import ../rules/conditions { Condition, Kind }
import ../rules/drive { Drive }
import ../rules/drive_draft { DriveDraft, Problem }
import ../rules/ledger { Line }
import ../rules/sun { Place }
import ./condition_icon { ConditionIcon }
import ./light_bar { LightBar }
import ./place_picker { PlacePicker }
import ./storage_alerts { UnreadAlert }
import ./words

// What the form started with, for as long as it's open.
var opened: DriveDraft? = none

pub live is_open = @opened is not none

pub fn open(start: DriveDraft) { @opened = start }

pub fn blank_draft(home: Place) -> DriveDraft {
  DriveDraft {
    id: page.uuid(),
    place: home,
    date: locale.local_date(Clock.now(), zone: home.zone),
    supervisor: logbook.lines.last()?.drive.supervisor else "",
  }
}

pub view DriveDialog() {
  if @opened is some(start) { <DriveForm key={start.id} start={start}/> }
}

view DriveForm(start: DriveDraft) {
  var draft = start
  var opened_on = logbook.version_of(:drive(start.id))
  var is_restoring = logbook.deleted.any(it => it.id == start.id)
  var tried_at: Moment? = if @is_restoring { Clock.now() } else { none }
  live preview = line_for(@draft)
  live problem: Problem? = if @tried_at is some(now) { problem_with(@draft, now) } else { none }
  live is_logged = logbook.lines.any(line => line.drive.id == start.id)
  live is_erased = logbook.is_erased(start.id)
  live title = if @is_logged {
    "Edit drive"
  } else if @is_restoring {
    "Restore drive"
  } else {
    "Log a drive"
  }

  // Help with the darkness shows that there was some, even if a new town says not.
  live was_dark = (@preview?.sun_down else 0) > 0
    or (start.helped.has(:darkness) and has_same_light(@draft, start))
  live difficulties = Condition.all.filter(
    it => it.is_difficulty() and (@draft.met.has(it) or (it == :darkness and @was_dark))
  )

  task guard_changes {
    run while @draft != start

    await router.ask_before_leaving("Leave without saving the drive?")
  }

  action save() {
    skip if running

    // Saving a drive unaltered mustn't undo what another tab has done to it since.
    if @draft == start and logbook.has_changed_since(start.id, @opened_on) {
      @opened = none
      return
    }

    @tried_at = Clock.now()
    helped = @draft.helped.filter(it => @difficulties.has(it))
    checked = DriveDraft { ..@draft, helped }.finish(Clock.now()) catch _ { return }

    // A yes covers only the version that was asked about, and another may come during the question.
    var seen = @opened_on
    while logbook.has_changed_since(start.id, seen) {
      seen = logbook.version_of(:drive(start.id))
      if @is_erased or not await ask_to_replace() or logbook.is_unread { return }
    }

    logbook.save_drive(checked)
    storage_alerts.report_when_stored(
      [:logged(checked.drive)],
      "Saved a drive of {words.length(checked.drive.length())}.",
    )
    @opened = none
  }

  fn ask_to_replace() -> Bool {
    what = if @is_logged or @is_restoring { "changed" } else { "deleted" }
    await dialog.confirm(
      "This drive has been {what} since you opened it. Replace that version?",
      detail: "Replacing it logs the drive just as this form has it.",
      accept: "Replace",
      decline: "Keep editing",
      is_destructive: true,
    )
  }

  action close() {
    skip if running

    if @draft != start
        and not await dialog.confirm(
          "Discard what you've entered?",
          accept: "Discard",
          decline: "Keep editing",
          is_destructive: true,
        ) {
      return
    }

    @opened = none
  }

  <dialog.Dialog class="drive-form" aria-label={@title} on.close={close()}>
    <h2>{@title}</h2>
    <form on.submit={save()}>
      <div class="field-row times">
        <label>"Date" <input type="date" value={edit @draft.date}/></label>
        <label>"Start" <input type="time" value={edit @draft.from}/></label>
        <label>"End" <input type="time" value={edit @draft.to}/></label>
      </div>
      <Preview line={@preview} hint={hint_for(@draft)}/>
      for kind in [Kind.road, :weather, :traffic, :maneuver] {
        <Chips
          legend={kind.label}
          offered={kind.conditions()}
          chosen={@draft.met}
          on.toggle={@draft.toggle(value)}
        />
      }
      <Chips
        legend="Where was help needed?"
        offered={@difficulties}
        chosen={@draft.helped}
        is_help={true}
        on.toggle={@draft.toggle_help(value)}
      />
      <div class="people">
        <label>"Supervisor" <input value={edit @draft.supervisor}/></label>
        <PlacePicker label="Near" place={edit @draft.place}/>
      </div>
      <label>"Notes" <input placeholder="Optional" value={edit @draft.notes}/></label>
      <UnreadAlert/>
      <footer>
        if @is_erased {
          <p class="danger" role="alert">
            "This drive was erased in another tab, so it can't be saved."
          </p>
        } else if @problem is some(problem) {
          <p class="danger" role="alert">{problem.message}</p>
        }
        <button type="button" on.click={close()}>"Cancel"</button>
        <button class="primary" disabled={logbook.is_unread or @is_erased}>"Save drive"</button>
      </footer>
    </form>
  </dialog.Dialog>
}

fn has_same_light(a: DriveDraft, b: DriveDraft) -> Bool {
  (a.date, a.from, a.to) == (b.date, b.from, b.to) and a.place == b.place
}

fn line_for(draft: DriveDraft) -> Line? {
  logbook.line_if_saved(draft.sketch() catch _ { return none })
}

fn hint_for(draft: DriveDraft) -> Text {
  _ = draft.sketch() catch problem { return problem.message }
  ""
}

fn problem_with(draft: DriveDraft, now: Moment) -> Problem? {
  _ = draft.finish(now) catch problem { return problem }
  none
}

// What the drive would earn, shown before it's saved.
view Preview(line: Line?, hint: Str) {
  <div class="preview" role="status">
    if line is some(shown) {
      driven = shown.driven()
      <p>
        <strong>{words.length(driven.total())}</strong>
        " = {words.length(driven.day)} of daylight + {words.length(driven.night)} of night"
        if shown.drive.end.day() > shown.drive.start.day() { ", ending the next day" }
      </p>
      <LightBar legs={shown.legs}/>
      for other in logbook.drives_overlapping(shown.drive) {
        <p class="danger">
          "This overlaps {words.name_drive(other)}. Both earn nothing until one is fixed."
        </p>
      }
      if shown.minutes_over_cap() > 0 {
        <p class="warning">
          "{words.length(shown.minutes_over_cap())} is over the daily cap, and won't count."
        </p>
      }
    } else {
      <p class="muted">{hint}</p>
    }
  </div>
}

view Chips(
  legend: Str,
  offered: List<Condition>,
  chosen: List<Condition>,
  is_help: Bool = false,
  on.toggle: Condition,
) {
  <fieldset class.help={is_help}>
    <legend>{legend}</legend>
    for condition in offered {
      <button
        type="button"
        aria-pressed={chosen.has(condition)}
        aria-label={if is_help { "Help with {condition.label.lower_ascii()}" }}
        on.click={on.toggle(condition)}
      >
        <ConditionIcon condition={condition}/>
        {condition.label}
      </button>
    }
    if offered.is_empty() {
      <p class="muted">"What you pick above will be listed here."</p>
    }
  </fieldset>
}
