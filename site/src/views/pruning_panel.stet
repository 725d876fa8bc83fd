import icons { Icon }
import widgets/toasts
import ../state/hand
import ../state/planner
import ../state/playback
import ../state/taps
import ../tree/pruning { Outcome, Trim, outcomes }
import ./remove_button { RemoveButton }

pub view PruningPanel() {
  live schedule = outcomes(planner.plan, playback.life)

  fn make(trim: Trim, event: PointerEvent) {
    is_repeat = taps.is_repeat(event)
    taps.record(event)
    if is_repeat { return }

    playback.pause()
    cut = trim.cut_on(playback.life.years[playback.year].skeleton, playback.year)
    if cut is none and not playback.is_catching_up {
      toasts.show(
        "That trim would take more than half of the tree, so no cut was added. You can use the saw instead."
      )
    } else {
      hand.schedule(cut)
    }
  }

  <section class="group">
    <h2>"Cut in year {playback.wanted_year}"</h2>
    <p>
      "Pick a year on the timeline. Then click a limb, or drag the saw across several. What will fall turns red."
    </p>
    <div class="choices">
      for trim in Trim.all {
        <button on.click={make(trim, event)}>{trim.label}</button>
      }
    </div>
    <p class="hint">
      "Or tab to the picture. The arrow keys aim, finely with Shift. Space begins a stroke, and Enter cuts."
    </p>
  </section>
  <section class="group" tabindex="-1">
    <h2>"Scheduled cuts"</h2>
    <ul>
      for outcome in @schedule { <ScheduledCut outcome={outcome}/> }
    </ul>
    <p class="hint">
      if @schedule.is_empty() { "None yet. " }
      "A cut never changes the years before it. It stays at its place in the garden, so it may miss a tree that grows another way."
    </p>
  </section>
}

view ScheduledCut(outcome: Outcome) {
  <li>
    <Icon name={icons.scissors}/>
    <button class="link" on.click={playback.go_to(outcome.year)}>"Year {outcome.year}"</button>
    <span class="outcome">
      match outcome.shoots {
        none => "regrowing…"
        some(0) => "misses this tree"
        some(shoots) => "takes {shoots.with_noun("shoot", "shoots")}"
      }
    </span>
    <RemoveButton
      label="Remove the cut in year {outcome.year}"
      on.remove={planner.remove_cut(outcome.index)}
    />
  </li>
}
