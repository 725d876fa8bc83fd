// Puts a drawing on a canvas of any size.
import browser
import math { tau }
import ./picture/marks { Layer, Mark, Point, paper, sheet_height, sheet_width }

const typeface = `"Iowan Old Style", "Palatino Linotype", Palatino, Georgia, serif`
const widest_text = 1080.0

pub fn paint(canvas: HTMLCanvasElement, layers: [Layer]) {
  pen = canvas.get_context("2d") else return
  scale = F64(canvas.width) / sheet_width
  pen.set_transform(scale, 0, 0, scale, 0, 0)
  pen.text_align = :center
  pen.line_cap = :round
  pen.line_join = :round
  pen.clear_rect(0, 0, sheet_width, sheet_height)
  for layer in layers {
    pen.global_alpha = layer.opacity
    color = "#{layer.color.hex(6)}"
    pen.fill_style = color
    pen.stroke_style = color
    for mark in layer.marks { paint_mark(pen, mark) }
  }
}

fn paint_mark(pen: CanvasRenderingContext2D, mark: Mark) {
  pen.begin_path()
  match mark {
    :line(points, width) => {
      for point in points { pen.line_to(point.x, point.y) }
      pen.line_width = width
      pen.stroke()
    }
    :shape(outline) => {
      for point in outline { pen.line_to(point.x, point.y) }
      pen.fill()
    }
    :blot(outline) => {
      trace_rounded(pen, outline)
      pen.fill()
    }
    :dab(center, radius) => {
      pen.arc(center.x, center.y, radius, 0, tau)
      pen.fill()
    }
    :lettering(text, center, size) => {
      pen.font = "italic {size}px {typeface}"
      pen.fill_text(text, center.x, center.y, max_width: widest_text)
    }
  }
}

// Curves from the middle of each side to the middle of the next.
fn trace_rounded(pen: CanvasRenderingContext2D, corners: [Point]) {
  start = corners[corners.size - 1].toward(corners[0], 0.5)
  pen.move_to(start.x, start.y)
  for at, corner in corners {
    middle = corner.toward(corners[(at + 1) % corners.size], 0.5)
    pen.quadratic_curve_to(corner.x, corner.y, middle.x, middle.y)
  }
}
