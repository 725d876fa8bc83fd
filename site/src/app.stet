import browser
import ./paint { paint }
import ./picture/bark { draw_wood }
import ./picture/camera { Camera }
import ./picture/marks { Point }
import ./picture/pose { pose }
import ./tree/life { Life }
import ./tree/plan { Plan }

fn draw_tree(canvas: HTMLCanvasElement) {
  var life = Life(Plan {})
  for _ in 0..80 { life.grow() }
  tree = life.years[80]
  camera = Camera.fitting(tree.extent(), life.plan.garden.wall)
  paint(canvas, draw_wood(pose(tree, camera), Point(0.0, -1.0)))
}

view Page() {
  <canvas
    width="1200"
    height="880"
    role="img"
    aria-label="An oak"
    on.mount={draw_tree(element)}
  ></canvas>
}
