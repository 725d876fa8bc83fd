// What her hand is over in the picture.
import ../picture/handles { Handle, handle_at }
import ../tree/cut { Cut, Spot }
import ../tree/pruning { cut_across, shoot_near }
import ./hand
import ./jobs
import ./playback
import ./viewfinder

// These are lengths on the sheet. A stroke that's shorter than `shortest_stroke` is a click.
const reach = 18.0
const shortest_stroke = 8.0

pub live handle = find_handle()
pub live shoot = find_shoot()

// The cut that she'd make by letting go, or by clicking.
pub live cut = find_cut()

fn find_handle() -> Handle? {
  if jobs.current != :plant { return none }
  handle_at(try hand.point, playback.garden, viewfinder.camera)
}

fn find_shoot() -> Size? {
  if playback.is_playing or @handle is not none { return none }
  shoot_near(
    playback.life.years[playback.year].skeleton,
    viewfinder.camera.place(try hand.point),
    reach / viewfinder.camera.scale,
  )
}

fn find_cut() -> Cut? {
  if jobs.current != :prune or playback.is_catching_up { return none }

  end = try hand.point
  if hand.grip is some(grip) and grip.start.distance_to(end) >= shortest_stroke {
    return Cut {
      year: playback.year,
      from: Spot.near(viewfinder.camera.place(grip.start)),
      to: Spot.near(viewfinder.camera.place(end)),
    }
  }

  cut_across(playback.life.years[playback.year].skeleton, try @shoot, playback.year)
}
