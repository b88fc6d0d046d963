// A suggested drive, in a picture and in words.
import locale
import ../logbook
import ../rules/clocks
import ../rules/conditions { Condition }
import ../rules/drive_draft { DriveDraft }
import ../rules/experience { handles, pair_standing, standing }
import ../rules/ledger { credit_on }
import ../rules/moments { Stamp, minutes_per_day, time_of }
import ../rules/plans { Plan }
import ../rules/profile { Profile }
import ../rules/sun { NightRule, Place, Span }
import ../today
import ./condition_icon { ConditionIcon }
import ./drive_form
import ./windshield { Windshield }
import ./words

pub view PlanCard(plan: Plan, profile: Profile) {
  live new = plan.conditions.first_where(it => not handles(logbook.lines, it))
  live date = today.at(profile.home).date()
  live is_at_night = plan.conditions.has(:darkness)
  live advice =
    advise(profile.home, profile.required.night_rule, today.at(profile.home), @is_at_night)

  <div class="plan stack">
    <Windshield plan={plan} sign={@new else plan.aim[0]}/>
    <hgroup>
      <h3>{words.combination(plan.aim)}</h3>
      <p>{explain(plan.aim, @new)}</p>
    </hgroup>
    <ul class="tags" aria-label="What the drive involves">
      for condition in Condition.all if plan.conditions.has(condition) {
        <li class="tag" class.new={condition == @new}>
          <ConditionIcon condition={condition}/>{condition.label}
        </li>
      }
    </ul>
    <p class="timing muted">
      {@advice}
      if profile.required.daily_cap is some(cap) {
        " Today's cap has {words.length(cap - credit_on(logbook.lines, @date.day_number()))} left."
      }
    </p>
  </div>
}

fn explain(aim: [Condition], new: Condition?) -> Text {
  condition = new else {
    return if aim is [a, b] and pair_standing(logbook.lines, a, b) == :managed {
      "This has been managed without help, and all of the drive is familiar."
    } else {
      "Each is familiar, but they still need practice together."
    }
  }

  if standing(logbook.lines, condition) == :needs_help {
    "Help was needed with {condition.label.lower_ascii()} last time. The rest is familiar."
  } else {
    "The one new thing is {condition.label.lower_ascii()}. The rest is familiar."
  }
}

// When to go is up to the real sun. Only the hours go by the night rule.
fn advise(home: Place, rule: NightRule, now: Stamp, is_at_night: Bool) -> Text {
  sunlit = clocks.daylight_on(now.date(), home, :sunset, step: 1)
  light = describe_light(sunlit, is_at_night, now.minute_of_day())
  if not is_at_night or rule.margin == 0 { return light }

  day_hours = clocks.daylight_on(now.date(), home, rule, step: 1)
  span =
    day_hours.first_where(it => now.minute_of_day() < it.to < minutes_per_day) else return light
  verb = if now.minute_of_day() < span.from { "begin again" } else { "begin" }
  "{light} Night hours {verb} at {locale.time(time_of(span.to))}."
}

fn describe_light(daylight: [Span], is_at_night: Bool, minute_now: Int) -> Text {
  if daylight.is_empty() { return "It's dark all day today." }
  span = daylight.first_where(it => it.from <= minute_now < it.to) else {
    return if is_at_night { "It's dark now." } else { "It's dark now, so save this for daylight." }
  }

  if span.to == minutes_per_day { return "It's still light at midnight today." }
  dusk = locale.time(time_of(span.to))
  if is_at_night {
    "Set out after {dusk}, when the sun sets."
  } else {
    "Be back by {dusk}, when the sun sets."
  }
}

// Opens the form with the plan filled in.
pub fn log_plan(plan: Plan, profile: Profile) {
  drive_form.open(DriveDraft {
    ..drive_form.blank_draft(profile.home),
    met: Condition.all.filter(it => it.kind != :light and plan.conditions.has(it)),
  })
}
