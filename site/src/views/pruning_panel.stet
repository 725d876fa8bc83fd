import icons
import ../state/planner
import ../state/playback
import ../state/presses
import ../state/saw
import ../tree/outcomes { Outcome, cut_outcomes }
import ../tree/pruning { Trim }
import ../words { count_shoots }
import ./outcome_list { OutcomeList, OutcomeRow }

pub view PruningPanel() {
  live outcomes = cut_outcomes(planner.plan, playback.life)

  fn press_trim(trim: Trim, event: PointerEvent) {
    if presses.click_is_repeat(event, :cutter) { return }

    playback.pause()
    saw.ask(:trim(trim))
  }

  <section class="group">
    <h2>"Cut in year {playback.wanted_year}"</h2>
    <p>
      "Pick a year on the timeline. Then click a limb, or drag the saw across several. What will fall turns red."
    </p>
    <div class="choices">
      for trim in Trim.all {
        <button on.click={press_trim(trim, event)}>{trim.label}</button>
      }
    </div>
    <p class="hint">
      "Or tab to the picture. The arrow keys aim, finely with Shift. Space begins a stroke, and Enter cuts."
    </p>
  </section>
  <OutcomeList
    heading="Scheduled cuts"
    hint="A cut never changes the years before it. It stays at its place in the garden, so it may miss a tree that grows another way."
    is_empty={@outcomes.is_empty()}
  >
    for outcome in @outcomes { <CutRow outcome={outcome}/> }
  </OutcomeList>
}

view CutRow(outcome: Outcome<Size>) {
  <OutcomeRow
    class="cut"
    icon={icons.scissors}
    year={outcome.year}
    told={outcome.shoots.map(describe_cut)}
    remove_label="Remove the cut in year {outcome.year}"
    on.remove={planner.remove_cut(outcome.of)}
  />
}

fn describe_cut(shoots: Int) -> Text {
  if shoots == 0 { "misses this tree" } else { "takes {count_shoots(shoots)}" }
}
