// The panel beside the picture.
import icons { Icon }
import widgets/tabs
import ../state/jobs { Job }
import ../state/planner
import ./events_panel { EventsPanel }
import ./planting { Planting }
import ./portrait_panel { PortraitPanel }
import ./pruning_panel { PruningPanel }

pub view Bench() {
  <div class="bench">
    <div class="bar">
      <tabs.Tabs
        id="jobs"
        class="jobs"
        aria-label="Jobs"
        items={Job.all}
        selected={jobs.current}
        on.select={jobs.take_up(value)}
      >
        view label(job) { {job.label} }
      </tabs.Tabs>
      <button
        class="ghost icon"
        aria-label="Undo"
        data-tip="Undo"
        disabled={not planner.can_undo}
        on.click={planner.step_back()}
      >
        <Icon name={icons.undo_2}/>
      </button>
      <button
        class="ghost icon"
        aria-label="Redo"
        data-tip="Redo"
        disabled={not planner.can_redo}
        on.click={planner.step_forward()}
      >
        <Icon name={icons.redo_2}/>
      </button>
    </div>
    <tabs.Panel id="jobs" class="panel">
      match jobs.current {
        :plant => <Planting/>
        :prune => <PruningPanel/>
        :events => <EventsPanel/>
        :draw => <PortraitPanel/>
      }
    </tabs.Panel>
  </div>
}
