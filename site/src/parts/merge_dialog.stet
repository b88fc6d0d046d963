// Lists all that a backup would do, and asks about each disagreement, before anything changes.
import locale
import page
import widgets/dialog
import ../logbook
import ../rules/ledger { Line }
import ../rules/merging { Difference, Effect, Side }
import ../rules/checked_backup { CheckedBackup }
import ../rules/versions { Content, Subject }
import ./facts
import ./storage_alerts { UnreadAlert }
import ./words

var opened: CheckedBackup? = none

pub fn review(backup: CheckedBackup) { @opened = backup }

pub view MergeDialog() {
  if @opened is some(backup) { <Review backup={backup}/> }
}

view Review(backup: CheckedBackup) {
  var answers = Map<Subject, Side>()
  live found = merging.differences(logbook.log, backup.accepted).sorted_by(start_of)
  live disputed = @found.filter(it => it.effect == :disagreement).map(it => it.subject)
  live unanswered = @disputed.count(it => not @answers.has(it))
  live after = logbook.lines_if_merged(backup, @answers)

  // An answer is only good for the versions that were shown, and another tab may change those.
  task forget_answers {
    restart on @found

    @answers = Map()
  }

  fn merge() {
    storage_alerts.report_merge_when_stored(logbook.merge(backup, @answers), "Merged the backup.")
    @opened = none
  }

  <dialog.AlertDialog class="merge" aria-label="Merge this backup?" on.close={@opened = none}>
    <h2>"Merge this backup?"</h2>
    <UnreadAlert/>
    if not logbook.is_unread {
      <div class="effects" tabindex="0">
        for effect in Effect.all {
          listed = @found.filter(it => it.effect == effect)
          if listed.is_empty() { continue }
          <section>
            <h3>{heading(effect, listed.size)}</h3>
            if effect == :disagreement {
              <p>"Which do you want to keep? The differences are marked."</p>
            }
            if effect == :disagreement and listed.size > 1 {
              <div class="row">
                for side in Side.all {
                  <button class="small" on.click={@answers = Map.of(@disputed, it => (it, side))}>
                    "Keep all from {side.label.lower_ascii()}"
                  </button>
                }
              </div>
            }
            for item in listed key item.subject row_height 120 {
              if effect == :disagreement and item.own is some(own) {
                <Question
                  own={own}
                  theirs={item.theirs}
                  answer={@answers.get(item.subject)}
                  on.answer={@answers[item.subject] = value}
                />
              } else {
                <Change item={item}/>
              }
            }
          </section>
        }
        if @found.is_empty() { <p>"The log now has all that's in this backup."</p> }
      </div>
    }
    <footer>
      if not logbook.is_unread { <Outcome after={@after} unanswered={@unanswered}/> }
      <button on.click={@opened = none}>"Cancel"</button>
      <button class="primary" disabled={@unanswered > 0 or logbook.is_unread} on.click={merge()}>
        "Merge"
      </button>
    </footer>
  </dialog.AlertDialog>
}

// An erased version has nothing to show, so the other side's stands for both.
fn to_show(own: Content, theirs: Content) -> (Content, Content) {
  match (own, theirs) {
    (:erased(_), _) => (theirs, theirs)
    (_, :erased(_)) => (own, own)
    else => (own, theirs)
  }
}

fn start_of(item: Difference) -> Int {
  (_, after) = to_show(item.own else item.theirs, item.theirs)
  after.drive()?.start.at else -1
}

fn heading(effect: Effect, count: Int) -> Text {
  match effect {
    :disagreement => count.with_noun("disagreement", "disagreements")
    :new_settings | :first_settings => "New settings"
    :correction => count.with_noun("correction", "corrections")
    :deletion => count.with_noun("deletion", "deletions")
    :logged_erased => "{count.with_noun("deletion", "deletions")}, erased for good"
    :deleted_erased => "{count.with_noun("deleted drive", "deleted drives")}, erased for good"
    :restoration => count.with_noun("restoration", "restorations")
    :back_among_deleted =>
      "{count.with_noun("erased drive", "erased drives")}, back among the deleted"
    :addition => count.with_noun("new drive", "new drives")
    :deleted_list_only => "{count.with_commas()} for the list of deleted drives"
  }
}

fn title(content: Content) -> Text {
  drive = content.drive() else return "Settings"
  "{locale.date(drive.start.date())}, {words.times(drive)}"
}

view Change(item: Difference) {
  (before, after) = to_show(item.own else item.theirs, item.theirs)

  <div class="change">
    if before.drive() is some(drive) {
      <h4>{title(before)}</h4>
      if item.effect != :correction {
        <p class="muted">"{drive.supervisor} · {drive.place.name} · {words.labels(drive.met)}"</p>
      }
    }
    <dl>
      for fact in facts.compare(before, after) {
        if fact.differs {
          <div>
            <dt>{fact.label}</dt>
            <dd><del>{fact.here}</del>" → "<ins>{fact.backup}</ins></dd>
          </div>
        } else if item.effect == :first_settings {
          <div><dt>{fact.label}</dt><dd>{fact.backup}</dd></div>
        }
      }
    </dl>
  </div>
}

view Question(own: Content, theirs: Content, answer: Side?, on.answer: Side) {
  var group = page.uuid()
  live shown = to_show(own, theirs)
  live compared = facts.compare(@shown.0, @shown.1)

  <fieldset class="question">
    <legend>{title(@shown.0)}</legend>
    for side in Side.all {
      content = if side == :here { own } else { theirs }
      <label class="version">
        <span class="side">
          <input
            type="radio"
            name="keep-{@group}"
            checked={answer == side}
            on.change={on.answer(side)}
          />
          {side.label}
          if content is :deleted(_) { " " <mark>"Deleted"</mark> }
          if content is :erased(_) { " " <mark>"Erased for good"</mark> }
        </span>
        for fact in @compared {
          if content is :erased(_) { continue }
          <span class="fact">
            <span class="muted">{fact.label}</span>
            if fact.differs {
              <mark>{fact.on_side(side)}</mark>
            } else {
              <span>{fact.on_side(side)}</span>
            }
          </span>
        }
      </label>
    }
  </fieldset>
}

view Outcome(after: List<Line>, unanswered: Int) {
  live overlapping = after.count(line => line.is_overlapping)

  <div class="outcome" role="status">
    <p>
      "Total credit: "<strong>{credit_of(logbook.lines)}</strong>" before, "
      <strong>{credit_of(after)}</strong>" after"
    </p>
    if @overlapping == 0 {
      <p>"No entries would overlap."</p>
    } else {
      <p class="warning">"{@overlapping.with_commas()} entries would overlap, and earn nothing."</p>
    }
    if unanswered > 0 {
      <p class="warning">
        "{unanswered.with_noun("disagreement", "disagreements")} left to answer."
      </p>
    }
  </div>
}

fn credit_of(lines: [Line]) -> Text { words.length(lines.sum(line => line.credit().total())) }
