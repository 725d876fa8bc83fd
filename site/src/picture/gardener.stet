// She stands beside the tree, to give it a scale.
import ../tree/space { Vec }
import ../tree/wall { Wall }
import ./camera { Camera }
import ./marks { Layer, Mark, ink }

// These are in meters. She's this far from the trunk, on either side of it.
const distance = 2.6
pub const gardeners_height = 1.8

// How far from the trunk a view has to go to take in her hat and skirt, and her spade as well.
pub const gardeners_reach = distance + 0.4
pub const spades_reach = distance + 0.6

// Her outline, in centimeters from between her feet.
const gardener_outline = [
  (-15, 0), (-3, 0), (-2, 42), (3, 42), (5, 0), (21, 0), (13, 7), (13, 42), (27, 45), (13, 103),
  (14, 118), (24, 104), (43, 102), (43, 108), (28, 112), (16, 137), (5, 143), (9, 150), (9, 157),
  (26, 160), (10, 164), (7, 173), (-9, 171), (-11, 162), (-27, 155), (-9, 155), (-6, 143),
  (-17, 136), (-28, 113), (-14, 99), (-27, 45), (-12, 42),
]

const spade_outline = [
  (40, 112), (43, 112), (45, 26), (53, 26), (52, 0), (37, 0), (35, 26), (42, 26),
]

// She's across the trunk from a standing wall, and to the east if there's none.
pub fn draw_gardener(wall: Wall, camera: Camera) -> List<Layer> {
  x = if wall.side == :east { -distance } else { distance }
  [Layer(ink, 0.85, [figure(gardener_outline, x, camera), figure(spade_outline, x, camera)])]
}

fn figure(outline: [(Int, Int)], x: F64, camera: Camera) -> Mark {
  :shape(
    outline.map(
      ((right, high)) => camera.point(Vec(x + F64(right) / 100.0, F64(high) / 100.0, 0.0))
    )
  )
}
