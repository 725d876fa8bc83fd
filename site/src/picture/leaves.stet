// Foliage is a pale wash behind the wood, with single leaves picked out over it.
import math { pi, tau }
import ../tree/habit { Habit }
import ../tree/luck { luck, wobble }
import ../tree/skeleton { trunk }
import ./marks { Layer, Mark, Point }
import ./pose { Part }

const sunlit_green = 0x76843f
const shaded_green = 0x2f4a36
const rust = 0xb0692c
const sunlit_from = 48

// A crown is sparse up to this many tufts, and full from that many.
const sparse_tufts = 150
const full_tufts = 450

// A leaf's size is in meters, and is larger than life. It points within `spread` of `angle`, which
// is in radians clockwise from straight up.
data LeafShape { length: F64, width: F64, angle: F64, spread: F64 }

table leaf_shape(habit: Habit) -> LeafShape {
  :oak    => LeafShape { length: 0.16, width: 0.115, angle: 0.0, spread: 2.6 }
  :elm    => LeafShape { length: 0.18, width: 0.1, angle: 0.0, spread: 2.2 }
  :cedar  => LeafShape { length: 0.26, width: 0.05, angle: 0.0, spread: 1.0 }
  :poplar => LeafShape { length: 0.24, width: 0.16, angle: 0.0, spread: 2.0 }
  :willow => LeafShape { length: 0.34, width: 0.06, angle: pi, spread: 0.6 }
}

// `scale` is the length of a meter on the sheet.
pub fn draw_wash(tufts: [Part], scale: F64) -> List<Layer> {
  washed = tufts.filter(tuft => tuft.id % 2 == 0)
  by_color(washed, 0.06, (tuft, edit marks) => marks.push(draw_puddle(tuft, scale)))
}

fn draw_puddle(tuft: Part, scale: F64) -> Mark {
  :blot(List.filled_by(7, corner => {
    (angle, reach) = (F64(corner) * tau / 7.0, scale * (0.15 + 0.55 * luck(tuft.id, corner, 4)))
    tuft.tip.moved(1.2 * reach * angle.cos(), 0.8 * reach * angle.sin())
  }))
}

// `gale` is the wind toward the right, from -1 to 1.
pub fn draw_leaves(tufts: [Part], habit: Habit, scale: F64, gale: F64) -> List<Layer> {
  shape = leaf_shape(habit)

  // Stalks aren't drawn, so leaves only stand off from their twigs in a crown that hides the gaps.
  fullness = (F64(tufts.size - sparse_tufts) / F64(full_tufts - sparse_tufts)).clamp(0.0, 1.0)
  by_color(tufts, 0.7, (tuft, edit marks) => {
    for leaf in 1..=3 {
      angle = shape.angle + shape.spread * wobble(tuft.id, leaf, 0)
      way = Point(angle.sin() + 0.4 * gale, -angle.cos())
      stalk = fullness * shape.width * scale * 2.2 * luck(tuft.id, leaf, 1)
      along = if tuft.id == trunk { F64(leaf + 2) / 5.0 } else { F64(leaf - 1) / 2.0 }
      start = tuft.base.toward(tuft.tip, along).moved(way.x * stalk, way.y * stalk)
      marks.push(draw_leaf(start, way, shape.length * scale, shape.width * scale))
    }
  })
}

fn draw_leaf(start: Point, way: Point, length: F64, width: F64) -> Mark {
  end = start.moved(way.x * length, way.y * length)
  (belly, shoulder) = (start.toward(end, 0.25), start.toward(end, 0.6))
  (right, down) = (way.y * width * 0.4, -way.x * width * 0.4)
  :shape([
    start,
    belly.moved(right, down),
    shoulder.moved(right, down),
    end,
    shoulder.moved(-right, -down),
    belly.moved(-right, -down),
  ])
}

fn by_color(tufts: [Part], opacity: F64, draw: fn(Part, edit List<Mark>)) -> List<Layer> {
  var starving = List<Mark>(), shaded = List<Mark>(), sunlit = List<Mark>()
  for tuft in tufts {
    edit marks = if tuft.is_starving {
      starving
    } else if tuft.light < sunlit_from {
      shaded
    } else {
      sunlit
    }

    draw(tuft, edit marks)
  }

  [
    Layer(rust, opacity, starving),
    Layer(shaded_green, opacity, shaded),
    Layer(sunlit_green, opacity, sunlit),
  ]
}
