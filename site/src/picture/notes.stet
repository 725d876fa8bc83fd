// Marks in red over the picture, which are never part of the saved drawing.
import ../tree/cut { Cut }
import ../tree/route { route }
import ../tree/skeleton { Skeleton, trunk }
import ../tree/space { origin }
import ./camera { Camera }
import ./marks { Layer, Mark, red_ink }

const dash_length = 12.0

// A plain line along each of these shoots.
pub fn trace_shoots(
  skeleton: Skeleton,
  ids: [Size],
  camera: Camera,
  least_width: F64,
) -> List<Mark> {
  ids.map(id => {
    shoot = skeleton.shoot(id)
    base = if id == trunk { origin } else { skeleton.shoot(shoot.parent).wood.tip }
    width = max(shoot.wood.radius * camera.scale * 1.5, least_width)
    Mark.line([camera.point(base), camera.point(shoot.wood.tip)], width)
  })
}

// One line from a twig, by way of every fork, down to the ground.
pub fn trace_route(skeleton: Skeleton, twig: Size, camera: Camera) -> Mark {
  places = route(skeleton, twig).map(id => skeleton.shoot(id).wood.tip) + [origin]
  :line(places.map(place => camera.point(place)), 3.0)
}

pub fn draw_cut_line(cut: Cut, camera: Camera) -> Layer {
  (from, to) = (camera.point(cut.from.place()), camera.point(cut.to.place()))
  dashes = (from.distance_to(to) / dash_length).to_int_clamped(1, 200)
  along = List.filled_by(dashes * 2, step => from.toward(to, F64(step) / F64(dashes * 2 - 1)))
  Layer(red_ink, 0.9, List.filled_by(dashes, dash => Mark.line(along[dash * 2..dash * 2 + 2], 2.0)))
}
