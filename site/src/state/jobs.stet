// Which of the bench's tabs is open.
import ./hand
import ./playback

pub table Job | label: Str {
  plant       | "Plant"
  prune       | "Prune"
  events      | "Events"
  draw        | "Draw"
}

pub var current = Job.plant

pub fn take_up(chosen: Job) {
  hand.drop()
  @current = chosen
  if chosen is :prune | :events { playback.pause() }
}
