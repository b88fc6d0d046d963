import ../rules/progress { Goal, Progress }
import ./words

pub view Goals(progress: Progress) {
  <dl class="goals">
    for goal in progress.goals() { <GoalCard goal={goal}/> }
  </dl>
}

view GoalCard(goal: Goal) {
  <div class="panel goal goal-{goal.measure.name}">
    <dt>{goal.measure.label}</dt>
    <dd class="earned">{words.length(goal.earned)}</dd>
    if goal.needed > 0 {
      <dd class="meter" aria-hidden="true"><span style.width="{goal.percent()}%"></span></dd>
    }
    <dd class="left muted">{describe_left(goal)}</dd>
  </div>
}

fn describe_left(goal: Goal) -> Text {
  if goal.needed == 0 { return "No minimum" }
  if goal.left() == 0 { return "All {words.length(goal.needed)} done" }
  "{words.length(goal.left())} left of {words.length(goal.needed)}"
}
