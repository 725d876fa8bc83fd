import ../tree/luck { luck, wobble }
import ../tree/space { skyward }
import ../tree/weather { Weather }
import ./camera { ground_line }
import ./marks { Layer, Mark, Point, blend, ink, sheet_width }
import ./pose { Part }

const margin = 50.0

fn across(share: F64) -> F64 { blend(margin, sheet_width - margin, share) }

pub fn draw_hills() -> List<Layer> {
  [
    Layer(0x6f8585, 0.1, [ridge(-90.0, 1.0), ridge(-52.0, 4.2)]),
    Layer(0x8c8a4a, 0.12, [ridge(34.0, 2.0), ridge(18.0, 5.0)]),
  ]
}

// A rolling band that rises from the ground line by up to `depth`, and tapers off at both ends.
fn ridge(depth: F64, phase: F64) -> Mark {
  :shape(List.filled_by(81, step => {
    share = F64(step) / 80.0
    roll = 0.7 + 0.22 * (share * 9.0 + phase).sin() + 0.08 * (share * 23.0 + phase * 3.0).sin()
    taper = 1.0 - (2.0 * share - 1.0).abs().pow(5.0)
    Point(across(share), ground_line + depth * roll * taper)
  }))
}

// Hatching on the ground, where the sun throws the shade of these leaves.
pub fn draw_shadow(tufts: [Part], weather: Weather) -> List<Layer> {
  sun = skyward(weather.sun_angle)
  var hatching = List<Mark>()
  for tuft in tufts {
    x = tuft.tip.x - (ground_line - tuft.tip.y) * sun.x / sun.y
    if tuft.id % 8 != 0 or not (margin < x < sheet_width - margin) { continue }
    middle = Point(x, ground_line + 3.0 + 20.0 * luck(tuft.id, 0, 2) * luck(tuft.id, 0, 3))
    hatching.push(:line([middle.moved(-12.0, 0.0), middle.moved(12.0, 0.0)], 0.8))
  }

  [Layer(ink, 0.3, hatching)]
}

pub fn draw_grass(weather: Weather) -> List<Layer> {
  horizon =
    List.filled_by(61, step => Point(across(F64(step) / 60.0), ground_line + wobble(step, 1, 0)))
  var marks: List<Mark> = [:line(horizon, 1.3)]
  for clump in 0..90 {
    root = Point(across(luck(clump, 1, 1)), ground_line + 1.0 + 20.0 * luck(clump, 1, 2).pow(3.0))
    for blade in 0..4 {
      height = 4.0 + 9.0 * luck(clump, blade, 3)
      lean = height * (0.5 * wobble(clump, blade, 4) + weather.gale())
      start = root.moved(F64(blade) * 1.8, 0.0)
      marks.push(
        :line([start, start.moved(lean * 0.3, -height * 0.6), start.moved(lean, -height)], 0.7)
      )
    }
  }

  [Layer(ink, 0.75, marks)]
}
