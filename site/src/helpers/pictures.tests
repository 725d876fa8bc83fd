// Reads a drawing's marks back.
import ../picture/camera { Camera }
import ../picture/marks { Layer, Mark, Point }

// A meter is 100 units, and the tree is in the middle. Most trees outgrow it.
pub const close_up = Camera { scale: 100.0, foot: 600.0 }

pub fn outline_of(mark: Mark) -> List<Point> {
  if mark is :shape(outline) { outline } else { panic("this mark isn't a shape") }
}

// The corners of all the shapes in these layers.
pub fn corners(layers: [Layer]) -> List<Point> {
  layers.flat_map(layer => layer.marks.filter(mark => mark is :shape(_)).flat_map(outline_of))
}

// The left, right and top edges of a layer's shapes, to the nearest unit.
pub fn bounds(layer: Layer) -> (F64?, F64?, F64?) {
  points = corners([layer])
  (xs, ys) = (points.map(point => point.x.round()), points.map(point => point.y.round()))
  (xs.min(), xs.max(), ys.min())
}
