// The sky in a storm's year.
import math { tau }
import ../tree/luck { luck, wobble }
import ../tree/storm { Storm, strongest }
import ./camera { ground_line }
import ./marks { Layer, Mark, Point, blend, sheet_width }

const cloud_color = 0x3d4a5c
const margin = 30.0

// Banks of cloud, and rain that's driven from the storm's side. Both are heavier in a stronger one.
pub fn draw_tempest(storm: Storm) -> List<Layer> {
  strength = F64(storm.speed) / F64(strongest)
  [
    Layer(cloud_color, 0.03 + 0.035 * strength, List.filled_by(70, draw_cloud)),
    Layer(cloud_color, 0.4, List.filled_by(storm.speed * 2, drop => draw_rain(drop, storm))),
  ]
}

// The washes pile up toward the top of the sheet.
fn draw_cloud(cloud: Int) -> Mark {
  (width, height) = (110.0 + 130.0 * luck(cloud, 5, 0), 35.0 + 45.0 * luck(cloud, 5, 1))
  center = Point(
    blend(width, sheet_width - width, 0.5 + 0.5 * (F64(cloud) * 2.4).sin()),
    height + 10.0 + 380.0 * luck(cloud, 5, 2).pow(2.5),
  )

  :blot(List.filled_by(18, corner => {
    (angle, reach) = (F64(corner) * tau / 18.0, 0.8 + 0.2 * wobble(cloud, corner, 6))
    center.moved(width * reach * angle.cos(), height * reach * angle.sin())
  }))
}

fn draw_rain(drop: Int, storm: Storm) -> Mark {
  fall = 18.0 + 26.0 * luck(drop, 6, 0)
  drift = fall * F64(storm.speed) / 80.0
  middle = Point(
    blend(margin + drift / 2.0, sheet_width - margin - drift / 2.0, luck(drop, 6, 1)),
    blend(110.0, ground_line - fall / 2.0, luck(drop, 6, 2)),
  )

  (right, down) = (storm.from.downwind * drift / 2.0, fall / 2.0)
  :line([middle.moved(-right, -down), middle.moved(right, down)], 0.5 + 0.6 * luck(drop, 6, 3))
}
