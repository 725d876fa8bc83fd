import widgets/toasts { ToastList }
import widgets/tooltips { Tooltips }
import ./state/hand
import ./views/bench { Bench }
import ./views/sheet { Sheet }
import ./views/timeline { Timeline }

view Page() {
  <main class="light" on.keydown.escape={hand.drop()}>
    <header>
      <h1>"Wind and Sun Tree"</h1>
      <p>"Give a tree a hard life, then draw its portrait."</p>
    </header>
    <div class="easel">
      <Sheet/>
      <Timeline/>
    </div>
    <Bench/>
    <ToastList/>
    <Tooltips/>
  </main>
}
