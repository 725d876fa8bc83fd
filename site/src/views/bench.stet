// The panel beside the picture.
import icons { Icon }
import ../state/planner
import ./planting { Planting }

pub view Bench() {
  <div class="bench">
    <div class="bar">
      <button
        class="ghost icon"
        aria-label="Undo"
        data-tip="Undo"
        disabled={not planner.can_undo}
        on.click={planner.step_back()}
      >
        <Icon name={icons.undo_2}/>
      </button>
      <button
        class="ghost icon"
        aria-label="Redo"
        data-tip="Redo"
        disabled={not planner.can_redo}
        on.click={planner.step_forward()}
      >
        <Icon name={icons.redo_2}/>
      </button>
    </div>
    <div class="panel"><Planting/></div>
  </div>
}
