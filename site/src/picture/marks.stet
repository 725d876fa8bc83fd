// A drawing is plain data, a list of layers from back to front, so it can be tested without a
// canvas.

pub const sheet_width = 1200.0
pub const sheet_height = 880.0

pub const paper = 0xf7f1e1
pub const ink = 0x26211c
pub const red_ink = 0xb5402a

// A place on the sheet, from its top left corner.
pub data Point { x: F64, y: F64 }

pub type Mark =
  | line(points: List<Point>, width: F64)
  | shape(outline: List<Point>)
  | blot(outline: List<Point>)  // A shape with its corners rounded off.
  | dab(center: Point, radius: F64)
  | lettering(text: Text, center: Point, size: F64)

// A color is written as 0xRRGGBB.
pub data Layer { color: Int, opacity: F64, marks: List<Mark> }

pub fn Layer.new(color: Int, opacity: F64, take marks: List<Mark>) -> Layer {
  Layer { color, opacity, marks }
}

// Black ink, thinned until it's as pale as this color.
pub fn in_black(color: Int) -> Int {
  paleness = (brightness(color) - brightness(ink)) / (brightness(paper) - brightness(ink))
  var gray = 0
  for shift in [16, 8, 0] {
    gray = gray * 256
      + blend(channel(ink, shift), channel(paper, shift), paleness).round().to_int_clamped(0, 255)
  }

  gray
}

fn brightness(color: Int) -> F64 { channel(color, 16) + channel(color, 8) + channel(color, 0) }

fn channel(color: Int, shift: Int) -> F64 { F64((color >> shift) & 255) }

pub fn blank_sheet() -> Layer {
  corners = [
    Point(0.0, 0.0),
    Point(sheet_width, 0.0),
    Point(sheet_width, sheet_height),
    Point(0.0, sheet_height),
  ]
  Layer(paper, 1.0, [:shape(corners)])
}

pub fn Point.new(x: F64, y: F64) -> Point { Point { x, y } }

pub fn Point.moved(self, right: F64, down: F64) -> Point { Point(@x + right, @y + down) }

pub fn Point.toward(self, other: Point, share: F64) -> Point {
  Point(blend(@x, other.x, share), blend(@y, other.y, share))
}

pub fn Point.distance_to(self, other: Point) -> F64 {
  (right, down) = (other.x - @x, other.y - @y)
  (right * right + down * down).sqrt()
}

pub fn blend(from: F64, to: F64, share: F64) -> F64 { from + (to - from) * share }
