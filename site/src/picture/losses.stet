// The limbs that a tree no longer has.
import ../tree/calendar { year_at }
import ../tree/life { Life }
import ./camera { Camera }
import ./marks { Layer, Mark }
import ./pose { trace_shoots }

const dead_wood = 0xb0692c

// Every shoot that has been lost so far, where it last stood.
pub fn draw_ghosts(life: Life, year: Int, camera: Camera) -> Layer {
  var marks = List<Mark>()
  for earlier in 1..=year { marks.append(trace_losses(life, earlier, camera)) }
  Layer(dead_wood, 0.3, marks)
}

// While a year plays, what it loses fades away.
pub fn draw_fading(life: Life, time: F64, camera: Camera) -> List<Layer> {
  year = year_at(time)
  if time == F64(year) { return [] }
  [Layer(dead_wood, F64(year) - time, trace_losses(life, year, camera))]
}

fn trace_losses(life: Life, year: Int, camera: Camera) -> List<Mark> {
  trace_shoots(life.years[year].fallen, camera, 0.6)
}
