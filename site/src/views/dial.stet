import math { pi }
import ../state/planner

const notch = 5

// A knob that turns by `sweep` degrees each way from straight up. The keyboard and screen readers
// get a slider that's hidden behind it. `on.turn` hears each value, and `on.settle` the letting go.
pub view Dial(
  label: Str,
  reading: Str,
  setting: Int,
  least: Int,
  most: Int,
  sweep: F64 = 130.0,
  on.turn: Int,
  on.settle,
  children: view(),
) {
  var is_held = false
  live angle = sweep * (2.0 * F64(setting - least) / F64(most - least) - 1.0)

  task call_off {
    restart on planner.times_called_off

    @is_held = false
  }

  fn turn_toward(event: PointerEvent) {
    degrees = (event.x - event.width / 2.0).atan2(event.height / 2.0 - event.y) * 180.0 / pi
    notches = (most - least) / notch
    on.turn(
      least
        + notch * (F64(notches) * (degrees / sweep + 1.0) / 2.0).round().to_int_clamped(0, notches)
    )
  }

  fn let_go() {
    if @is_held { on.settle() }
    @is_held = false
  }

  <div class="dial">
    <input
      class="sr-only"
      type="range"
      aria-label={label}
      aria-valuetext={reading}
      min={least}
      max={most}
      step={notch}
      value={setting}
      on.input={on.turn(value)}
      on.change={on.settle()}
    />
    <div
      class="knob"
      aria-hidden="true"
      on.pointerdown={
        @is_held = event.button == 0
        if @is_held { turn_toward(event) }
      }
      on.pointermove={if @is_held { turn_toward(event) }}
      on.pointerup={let_go()}
      on.pointercancel={let_go()}
    >
      <svg viewBox="-50 -50 100 100">
        for tick in -6..=6 {
          <line
            y1="-41"
            y2={if tick % 6 == 0 { -49 } else { -45 }}
            transform="rotate({F64(tick) * sweep / 6.0})"
          />
        }
        <circle r="35"/>
        <path d="M0 -39 6 -23H-6Z" transform="rotate({@angle})"/>
      </svg>
      <span>children()</span>
    </div>
    <b aria-hidden="true">{label}</b>
    <span class="reading" aria-hidden="true">{reading}</span>
  </div>
}
