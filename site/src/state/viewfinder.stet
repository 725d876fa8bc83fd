// Chooses the camera for the picture, and finds the still view that One scale holds.
import ../picture/camera { Camera }
import ../picture/marks { sheet_width }
import ../picture/survey { Survey }
import ../tree/calendar { last_year }
import ../tree/life { Life }
import ../tree/plan { Garden }
import ./hand
import ./planner
import ./playback
import ./studio

// Why a picture at One scale may not have the view that it should.
pub type Lapse = settling | wont_fit

// The latest still view to be found, and the garden that it's for. The first is a guess.
var still = Camera { scale: 50.0, foot: sheet_width / 2.0 }
var surveyed: Garden? = none

// The camera that's in use. It keeps still during a drag, or the wall would slide out from under
// the pointer. With One scale it does so for the saw too, and only draws back from what won't fit.
pub live camera = match hand.grip {
  some(grip) if studio.has_one_scale => frame(grip.camera)
  some(grip) if grip.held is not :saw => grip.camera
  else => @free_camera
}

// The camera while she holds nothing.
live free_camera = frame(if studio.has_one_scale { some(@still) } else { none })

live planted = planner.plan.garden_after(0)
pub live is_seeking = studio.has_one_scale and @surveyed != @planted

// A view is still settling if it has been found, but waits for her to let go.
pub live lapse: Lapse? = if not studio.has_one_scale {
  none
} else if @is_seeking or @camera != @free_camera {
  :settling
} else if @camera != @still {
  :wont_fit
} else {
  none
}

fn frame(held: Camera?) -> Camera {
  Camera.showing(playback.life, playback.time, playback.garden.wall, held)
}

// The tree on show regrows first. It often has all the years that the survey needs.
task seek {
  run while @is_seeking
  restart on @planted

  await until not playback.is_out_of_date and playback.life.age() == last_year
  garden = copy @planted
  @still = await still_view_for(playback.life)
  @surveyed = garden
}

// This takes some frames, unless it's the view that was found last.
pub fn still_view_for(take life: Life) -> Camera {
  if @surveyed == life.plan.garden_after(0) { return @still }

  var survey = Survey(life)
  loop {
    if survey.camera() is some(found) { return found }
    _ = await Window.next_frame()
    survey.grow_for_a_frame()
  }
}
