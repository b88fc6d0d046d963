import widgets/dialog
import ../logbook
import ../rules/conditions { Condition }
import ../rules/profile { Profile }
import ../rules/suggestions { step_toward }
import ./plan_card { PlanCard, log_plan }
import ./words

// Offers a drive for one combination, or for the first step toward it.
pub view CombinationDialog(pair: List<Condition>, profile: Profile, on.close) {
  live step = step_toward(logbook.lines, pair)
  live name = words.combination(pair)

  <dialog.Dialog style.width="34rem" aria-label={@name} on.close={on.close()}>
    <div class="stack">
      if @step is some(plan) {
        if plan.aim != pair {
          <p class="alert">"{@name} is too big a step for one drive. Start with this."</p>
        }
        <PlanCard plan={plan} profile={profile}/>
      } else {
        <p class="alert">"{@name} is more than one step away. Log some easier drives first."</p>
      }
      <div class="row">
        <button class="end" on.click={on.close()}>"Close"</button>
        if @step is some(plan) {
          <button
            class="primary"
            on.click={
              log_plan(plan, profile)
              on.close()
            }
          >
            "Log this drive"
          </button>
        }
      </div>
    </div>
  </dialog.Dialog>
}
