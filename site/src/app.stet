import browser
import ./paint { paint }
import ./picture/portrait { draw_portrait }
import ./picture/camera { Camera }
import ./tree/life { Life }
import ./tree/plan { Plan }

fn draw_tree(canvas: HTMLCanvasElement) {
  var life = Life(Plan {})
  for _ in 0..80 { life.grow() }
  tree = life.years[80]
  camera = Camera.fitting(tree.extent(), life.plan.garden.wall)
  paint(canvas, draw_portrait(tree, life.plan.garden, camera))
}

view Page() {
  <canvas
    width="1200"
    height="880"
    role="img"
    aria-label="An oak"
    on.mount={draw_tree(element)}
  ></canvas>
}
