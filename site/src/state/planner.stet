// The gardener's plan, and its earlier versions for Undo. Both are kept in the browser.
import storage
import ../tree/calendar { Year }
import ../tree/cut { Cut }
import ../tree/examples { Example }
import ../tree/plan { Garden, Plan }
import ../tree/storm { Storm }
import ../tree/wall { WallYears, are_in_order }
import ./steps { load_steps, save_with_steps }

live saved = storage.slot("plan", Example.farm.plan(), on.outside_change: follow_other_tab())
var history = load_steps(@saved.value)

// The garden while a control is being dragged. The whole drag is saved as one step when it ends.
var draft: Garden? = none

// A dial or a slider that she's holding lets go whenever this changes.
pub var times_called_off = 0

pub live garden = @draft else @saved.value.garden
pub live plan = Plan { ..@saved.value, garden: @garden }
pub live can_undo = @history.can_undo()
pub live can_redo = @history.can_redo()

// A step from before another tab's change would erase that change.
fn follow_other_tab() {
  @history.clear()
  discard_draft()
}

pub fn try_out(change: fn(edit Garden)) {
  @saved.read_again()
  var changed = copy @garden
  change(edit changed)
  @draft = changed
}

pub fn settle() {
  amend((edit _) => {})
}

pub fn discard_draft() { @draft = none }

// The control that was making the draft has to let go too, or its next move would make another.
pub fn call_off_draft() {
  discard_draft()
  @times_called_off += 1
}

pub fn choose(change: fn(edit Garden)) {
  try_out(change)
  settle()
}

pub fn adopt(next: Plan) { amend((edit it) => it = copy next) }

pub fn add_cut(cut: Cut) { amend((edit it) => it = it.with_cut(cut)) }

pub fn remove_cut(index: Size) {
  cut = copy @plan.cuts[index]
  amend((edit it) => {
    if it.cuts.find(cut) is some(at) { _ = it.cuts.remove(at) }
  })
}

pub fn add_storm(year: Year, storm: Storm) { amend((edit it) => it = it.with_storm(year, storm)) }

pub fn change_storm(year: Year, change: fn(edit Storm)) {
  amend((edit it) => {
    if edit it.storms.get(year) is some(storm) { change(edit storm) }
  })
}

pub fn move_storm(from: Year, to: Year) {
  amend((edit it) => {
    if it.storms.swap_remove(from) is some(storm) { it.storms[to] = storm }
  })
}

pub fn remove_storm(year: Year) { amend((edit it) => _ = it.storms.swap_remove(year)) }

pub fn put_wall_up(up: Year?) {
  amend((edit it) => date_wall(edit it, up, copy it.wall_years.down))
}

pub fn take_wall_down(down: Year?) {
  amend((edit it) => date_wall(edit it, copy it.wall_years.up, down))
}

// The controls only offer years that are in order, but another tab may have moved the other one.
fn date_wall(edit next: Plan, up: Year?, down: Year?) {
  if are_in_order(up, down) { next.wall_years = WallYears { up, down } }
}

// Saves a change, and any draft, as one step. It starts from the newest saved plan, since a tab
// that was frozen may not have heard of that.
fn amend(change: fn(edit Plan)) {
  @saved.read_again()
  var next = copy @plan
  change(edit next)
  @draft = none
  if next == @saved.value { return }
  @history.record(@saved.value)
  save(next)
}

fn save(next: Plan) {
  save_with_steps(next, @history, () => {
    @saved.set(next)
    not @saved.has_failed
  })
}

pub fn step_back() {
  settle()
  var earlier = copy @plan
  if @history.undo(edit earlier) { save(earlier) }
}

pub fn step_forward() {
  settle()
  var later = copy @plan
  if @history.redo(edit later) { save(later) }
}
