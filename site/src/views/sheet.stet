import browser
import ../paint { paint }
import ../picture/camera { Camera }
import ../picture/portrait { draw_portrait }
import ../state/playback

pub view Sheet() {
  task repaint {
    restart on playback.time, playback.life.plan

    await next_draw()
    canvas = document.element("canvas#sheet")
    camera = Camera.following(playback.life, playback.time)
    paint(canvas, draw_portrait(playback.life, playback.time, camera))
  }

  <div class="sheet">
    <canvas id="sheet" width="1800" height="1320" role="img" aria-label="The tree"></canvas>
  </div>
}
