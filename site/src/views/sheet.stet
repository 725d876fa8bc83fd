import browser
import ../paint { paint }
import ../picture/camera { Camera }
import ../picture/portrait { draw_setting, draw_tree }
import ../state/planner
import ../state/playback

// The setting has a canvas of its own, so that it can follow a dial while the tree is regrown.
pub view Sheet() {
  live framing = Camera.following(playback.life, playback.time)

  task paint_setting {
    restart on planner.garden, @framing

    await next_draw()
    paint(document.element("canvas#setting"), draw_setting(planner.garden, @framing))
  }

  task paint_tree {
    restart on playback.time, playback.life.plan

    await next_draw()
    paint(document.element("canvas#tree"), draw_tree(playback.life, playback.time, @framing))
  }

  <div class="sheet">
    <canvas id="setting" width="1800" height="1320" aria-hidden="true"></canvas>
    <canvas
      id="tree"
      class.faded={playback.is_out_of_date}
      width="1800"
      height="1320"
      role="img"
      aria-label="The tree"
    ></canvas>
  </div>
}
