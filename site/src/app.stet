import widgets/shortcuts { Command }
import widgets/toasts { ToastList }
import widgets/tooltips { Tooltips }
import ./state/hand
import ./state/planner
import ./state/pointer
import ./views/bench { Bench }
import ./views/sheet { Sheet }
import ./views/timeline { Timeline }

type Shortcut = cancel | undo | redo

const commands = [
  Command { id: Shortcut.cancel, label: "Cancel", keys: "escape" },
  Command { id: Shortcut.undo, label: "Undo", keys: "mod+z" },
  Command { id: Shortcut.redo, label: "Redo", keys: "mod+shift+z" },
]

fn run(shortcut: Shortcut) {
  hand.drop()
  planner.call_off_draft()
  if shortcut == :undo { planner.step_back() }
  if shortcut == :redo { planner.step_forward() }
}

view Page() {
  var keys = shortcuts.Listener()

  <main
    class="light"
    on.keydown={if @keys.press(event, commands) is some(command) { run(command) }}
    on.pointerdown={pointer.drop_saw_for_pinch(event)}
  >
    <header>
      <h1>"Wind and Sun Tree"</h1>
      <p>"Give a tree a hard life, then draw its portrait."</p>
    </header>
    <div class="easel">
      <Sheet/>
      <Timeline/>
    </div>
    <Bench/>
    <ToastList/>
    <Tooltips/>
  </main>
}
