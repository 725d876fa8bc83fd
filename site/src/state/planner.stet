// The gardener's plan, and its earlier versions for Undo. Both are kept in the browser.
import storage
import ../tree/cut { Cut }
import ../tree/examples { Example }
import ../tree/plan { Garden, Plan }
import ./steps { load_steps, save_with_steps }

live saved = storage.slot("plan", Example.farm.plan(), on.outside_change: follow_other_tab())
var history = load_steps(@saved.value)

// The garden while a control is being dragged. The whole drag is saved as one step when it ends.
var draft: Garden? = none

pub live garden = @draft else @saved.value.garden
pub live plan = Plan { ..@saved.value, garden: @garden }
pub live can_undo = @history.can_undo()
pub live can_redo = @history.can_redo()

// A step from before another tab's change would erase that change.
fn follow_other_tab() {
  @history.clear()
  discard_draft()
}

pub fn try_out(change: fn(edit Garden)) {
  @saved.read_again()
  var changed = copy @garden
  change(edit changed)
  @draft = changed
}

pub fn settle() {
  amend((edit _) => {})
}

pub fn discard_draft() { @draft = none }

pub fn choose(change: fn(edit Garden)) {
  try_out(change)
  settle()
}

pub fn adopt(next: Plan) { amend((edit it) => it = copy next) }

pub fn add_cut(cut: Cut) { amend((edit it) => it = it.with_cut(cut)) }

pub fn remove_cut(index: Size) {
  cut = copy @plan.cuts[index]
  amend((edit it) => {
    if it.cuts.find(cut) is some(at) { _ = it.cuts.remove(at) }
  })
}

// Saves a change, and any draft, as one step. It starts from the newest saved plan, since a tab
// that was frozen may not have heard of that.
fn amend(change: fn(edit Plan)) {
  @saved.read_again()
  var next = copy @plan
  change(edit next)
  @draft = none
  if next == @saved.value { return }
  @history.record(@saved.value)
  save(next)
}

fn save(next: Plan) {
  save_with_steps(next, @history, () => {
    @saved.set(next)
    not @saved.has_failed
  })
}

pub fn step_back() {
  settle()
  var earlier = copy @plan
  if @history.undo(edit earlier) { save(earlier) }
}

pub fn step_forward() {
  settle()
  var later = copy @plan
  if @history.redo(edit later) { save(later) }
}
