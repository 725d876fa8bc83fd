import icons { Icon }
import ../state/planner
import ../state/playback
import ../tree/calendar { Year, last_year }
import ../tree/outcomes { Upheaval, upheaval_outcomes }
import ../tree/tally { Tally }

// The chart gives each year a column 10 wide. Growth rises from this line, and losses hang below
// it.
const baseline = 22.0

pub view Timeline() {
  live tally = playback.life.years[playback.year].tally

  <section class="timeline" aria-label="The tree's years">
    <PlayButton/>
    <div class="track">
      <Chart/>
      for outcome in upheaval_outcomes(planner.plan, playback.life) {
        <Marker upheaval={outcome.of} year={outcome.year}/>
      }
      <input
        type="range"
        aria-label="Year"
        min="1"
        max={last_year}
        value={playback.wanted_year}
        on.input={playback.go_to(value)}
      />
    </div>
    <h2>"Year {playback.year}"</h2>
    <ul class="tally">
      <li class="grown">"{@tally.grown.with_noun("shoot", "shoots")} grown"</li>
      <li class="shed">"{@tally.shed.with_commas()} shed"</li>
      <li class="broken">"{@tally.broken.with_commas()} broken"</li>
      <li class="sawn">"{@tally.all_sawn().with_commas()} sawn off"</li>
    </ul>
  </section>
}

view PlayButton() {
  <button
    class="primary large"
    on.click={if playback.is_playing { playback.pause() } else { playback.play() }}
  >
    if playback.is_playing {
      <Icon name={icons.pause}/>
      "Pause"
    } else if playback.wanted_year == last_year {
      <Icon name={icons.sprout}/>
      "Regrow"
    } else {
      <Icon name={icons.play}/>
      "Grow on"
    }
  </button>
}

view Chart() {
  live tallies = playback.life.years[1..].map(tree => tree.tally)

  <svg viewBox="0 0 {last_year * 10} 56" preserveAspectRatio="none" aria-hidden="true">
    for index, tally in @tallies key index { <Column x={index * 10 + 1} tally={tally}/> }
  </svg>
}

view Column(x: Int, tally: Tally) {
  live rise = min(bar_length(tally.grown), baseline)
  live fall = bar_length(tally.shed)

  <rect class="grown" x={x} y={baseline - @rise} width="8" height={@rise}/>
  <rect class="shed" x={x} y={baseline + 1.0} width="8" height={@fall}/>
  if not tally.sawn.is_empty() { <rect class="sawn" x={x + 2} y="0" width="4" height="56"/> }
}

// A cut is a plain red bar, so these are a dashed line with a badge.
view Marker(upheaval: Upheaval, year: Year) {
  is_storm = upheaval is :storm(_)

  <span
    class="marker"
    class.storm={is_storm}
    class.wall={not is_storm}
    style.left="{100.0 * (F64(year) - 0.5) / F64(last_year)}%"
  >
    <span>
      <Icon name={if is_storm { icons.cloud_lightning } else { icons.brick_wall }}/>
      if upheaval == :wall_up { <Icon name={icons.arrow_up}/> }
      if upheaval == :wall_down { <Icon name={icons.arrow_down}/> }
    </span>
  </span>
}

// Bars go by the square root, so that a sapling's few shoots still show.
fn bar_length(shoots: Int) -> F64 { 1.4 * F64(shoots).sqrt() }
