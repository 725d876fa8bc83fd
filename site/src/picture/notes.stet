// Marks in red over the picture, which are never part of the saved drawing.
import ../tree/cut { Cut }
import ../tree/route { route }
import ../tree/skeleton { Skeleton, trunk }
import ../tree/space { origin }
import ./camera { Camera }
import ./marks { Layer, Mark, red_ink }

const dash_length = 12.0

// One line from a twig, by way of every fork, down to the ground.
pub fn trace_route(skeleton: Skeleton, twig: Size, camera: Camera) -> Mark {
  places = route(skeleton, twig).map(id => skeleton.shoot(id).wood.tip) + [origin]
  :line(places.map(place => camera.point(place)), 3.0)
}

pub fn draw_cut_line(cut: Cut, camera: Camera) -> Layer {
  (from, to) = (camera.point(cut.from.place()), camera.point(cut.to.place()))
  dashes = (from.distance_to(to) / dash_length).to_int_clamped(1, 200)
  along = List.filled_by(dashes * 2, step => from.toward(to, F64(step) / F64(dashes * 2 - 1)))
  Layer(red_ink, 0.9, List.filled_by(dashes, dash => Mark.line(along[dash * 2..dash * 2 + 2], 2.0)))
}
