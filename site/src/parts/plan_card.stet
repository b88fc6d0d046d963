// A suggested drive, in a picture and in words.
import locale
import ../logbook { Profile }
import ../rules/clocks
import ../rules/conditions { Condition }
import ../rules/entry { Entry }
import ../rules/experience { handles, pair_standing, standing }
import ../rules/ledger { credit_on }
import ../rules/moments { minutes_per_day, time_of }
import ../rules/plans { Plan }
import ../rules/sun { Span }
import ../today
import ./condition_icon { ConditionIcon }
import ./drive_form
import ./windshield { Windshield }
import ./words

pub view PlanCard(plan: Plan, profile: Profile) {
  live new = plan.conditions.first_where(it => not handles(logbook.lines, it))
  live date = today.at(profile.home).date()
  live minute = today.at(profile.home).minute_of_day()
  live daylight = clocks.daylight_on(@date, profile.home, profile.required.night_rule)

  <div class="plan stack">
    <Windshield plan={plan} sign={@new else plan.aim[0]}/>
    <hgroup>
      <h3>{words.combination(plan.aim)}</h3>
      <p>{explain(plan.aim, @new)}</p>
    </hgroup>
    <ul class="tags" aria-label="What the drive involves">
      for condition in Condition.all if plan.conditions.has(condition) {
        <li class="tag" class.new={condition == @new}>
          <ConditionIcon condition={condition}/>{condition.label}
        </li>
      }
    </ul>
    <p class="timing muted">
      {describe_light(@daylight, plan.conditions.has(:darkness), @minute)}
      if profile.required.daily_cap is some(cap) {
        " Today's cap has {words.length(cap - credit_on(logbook.lines, @date.day_number()))} left."
      }
    </p>
  </div>
}

fn explain(aim: [Condition], new: Condition?) -> Text {
  condition = new else {
    return if aim is [a, b] and pair_standing(logbook.lines, a, b) == :managed {
      "This has been managed without help, and all of the drive is familiar."
    } else {
      "Each is familiar, but they still need practice together."
    }
  }

  if standing(logbook.lines, condition) == :needs_help {
    "Help was needed with {condition.label.lower_ascii()} last time. The rest is familiar."
  } else {
    "The one new thing is {condition.label.lower_ascii()}. The rest is familiar."
  }
}

fn describe_light(daylight: [Span], is_at_night: Bool, minute_now: Int) -> Text {
  if daylight.is_empty() { return "It's dark all day today." }
  span = daylight.first_where(it => it.from <= minute_now < it.to) else {
    return if is_at_night { "It's dark now." } else { "It's dark now, so save this for daylight." }
  }

  if span.to == minutes_per_day { return "It's still light at midnight today." }
  dusk = locale.time(time_of(span.to))
  if is_at_night {
    "Set out after {dusk}, when night begins."
  } else {
    "Be back by {dusk}, when night begins."
  }
}

// Opens the form with the plan filled in.
pub fn log_plan(plan: Plan, profile: Profile) {
  drive_form.open(Entry {
    ..drive_form.blank_entry(profile.home),
    met: Condition.all.filter(it => it.kind != :light and plan.conditions.has(it)),
  })
}
