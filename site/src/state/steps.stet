// Keeps Undo's newest steps in the browser. They're apart from the plan, so that it can be read and
// saved without them.
import json { Json }
import extra/undo { History }
import ../tree/plan { Plan }

const steps_key = "steps"
const steps_kept = 20

// The plans that came before `latest`, newest first.
data Steps { latest: Plan, earlier: List<Plan> }
Steps is Json { is_saved = true }

// The saved steps, if they can be read and they led to this plan.
pub fn load_steps(plan: Plan) -> History<Plan> {
  var history = History<Plan>.new()
  text = Storage.get(:local, steps_key) else return history
  if json.try_decode<Steps>(text) is some(steps) and steps.latest == plan {
    for earlier in reverse steps.earlier { history.record(earlier) }
  }

  history
}

// Calls `save_plan`, which returns false if it fails, and then saves the steps if there's room.
pub fn save_with_steps(plan: Plan, history: History<Plan>, save_plan: fn() -> Bool) {
  // The old steps go first, since the plan may need their room.
  old_text = Storage.get(:local, steps_key)
  _ = Storage.set(:local, steps_key, none)
  text = if save_plan() { some(json.encode(newest_steps(plan, copy history))) } else { old_text }
  _ = Storage.set(:local, steps_key, text)
}

fn newest_steps(latest: Plan, take history: History<Plan>) -> Steps {
  var earlier = List<Plan>(), plan = copy latest
  while earlier.size < steps_kept and history.undo(edit plan) { earlier.push(plan) }
  Steps { latest, earlier }
}
