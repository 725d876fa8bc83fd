// The controls for the garden.
import icons { Icon }
import ../state/planner
import ../tree/examples { Example }
import ../tree/habit { Habit }
import ../tree/plan { highest_threshold, most_patience }
import ../tree/wall { Side }
import ../tree/weather { lowest_sun, strongest_wind }
import ../words { describe_sun, describe_wind, meters }
import ./dial { Dial }
import ./wall_years { WallDownChoice, WallUpChoice }

pub view Planting() {
  <ExampleChoice/>
  <HabitChoice/>
  <WeatherDials/>
  <WallControls/>
  <ShadeControls/>
  <p class="hint">
    "You can drag the sun and the wall in the picture. Rust-colored leaves are starving. Point at a limb, or tab to the picture and use the arrow keys, to see its light."
  </p>
}

view ExampleChoice() {
  <section class="group">
    <h2>"Start from"</h2>
    <div class="choices examples">
      for example in Example.all {
        <button
          aria-pressed={planner.plan == example.plan()}
          on.click={planner.adopt(example.plan())}
        >
          {example.label}
        </button>
      }
    </div>
  </section>
}

view HabitChoice() {
  fn reseed() {
    seed = u32(Random.below(1_000_000))
    planner.choose((edit it) => it.seed = seed)
  }

  <section class="group">
    <header>
      <h2>"Branching habit"</h2>
      <button class="ghost small" on.click={reseed()}>
        <Icon name={icons.dices}/>"Another seed"
      </button>
    </header>
    <div class="choices">
      for habit in Habit.all {
        <button
          aria-pressed={planner.garden.habit == habit}
          on.click={planner.choose((edit it) => it.habit = habit)}
        >
          "{habit.label} "
          <small>{habit.manner}</small>
        </button>
      }
    </div>
  </section>
}

view WeatherDials() {
  live sky = planner.garden.weather

  <section class="dials" aria-label="Sun and wind">
    <Dial
      label="Sun"
      reading={describe_sun(@sky.sun_angle)}
      setting={@sky.sun_angle}
      least={-lowest_sun}
      most={lowest_sun}
      sweep={F64(lowest_sun)}
      on.turn={planner.try_out((edit it) => it.weather.sun_angle = value)}
      on.settle={planner.settle()}
    >
      <Icon name={icons.sun}/>
    </Dial>
    <Dial
      label="Sunshine"
      reading="{@sky.sunshine}% of days"
      setting={@sky.sunshine}
      least={0}
      most={100}
      on.turn={planner.try_out((edit it) => it.weather.sunshine = value)}
      on.settle={planner.settle()}
    >
      <Icon name={icons.cloud_sun}/>
    </Dial>
    <Dial
      label="Wind"
      reading={describe_wind(@sky.wind)}
      setting={@sky.wind}
      least={-strongest_wind}
      most={strongest_wind}
      on.turn={planner.try_out((edit it) => it.weather.wind = value)}
      on.settle={planner.settle()}
    >
      <Icon name={icons.wind}/>
    </Dial>
  </section>
}

view WallControls() {
  live placed = planner.garden.wall

  <section class="group">
    <header>
      <h2>"Wall"</h2>
      <div class="choices">
        for side in Side.all {
          <button
            aria-pressed={@placed.side == side}
            on.click={planner.choose((edit it) => it.wall.side = side)}
          >
            {side.label}
          </button>
        }
      </div>
    </header>
    <Slider
      label="Distance"
      reading={meters(@placed.near_face())}
      setting={@placed.distance}
      least={wall.nearest}
      most={wall.farthest}
      disabled={not @placed.is_built()}
      on.slide={planner.try_out((edit it) => it.wall.distance = value)}
    />
    <Slider
      label="Height"
      reading={meters(@placed.top())}
      setting={@placed.height}
      least={wall.lowest}
      most={wall.highest}
      disabled={not @placed.is_built()}
      on.slide={planner.try_out((edit it) => it.wall.height = value)}
    />
    <div class="years" class.unused={not @placed.is_built()}>
      <label>"Up" <WallUpChoice/></label>
      <label>"Down" <WallDownChoice/></label>
    </div>
  </section>
}

view ShadeControls() {
  <section class="group">
    <h2>"A limb is shed when its light"</h2>
    <Slider
      label="stays below"
      reading="{planner.garden.threshold}%"
      setting={planner.garden.threshold}
      least={0}
      most={highest_threshold}
      on.slide={planner.try_out((edit it) => it.threshold = value)}
    />
    <Slider
      label="for as long as"
      reading={planner.garden.patience.with_noun("year", "years")}
      setting={planner.garden.patience}
      least={1}
      most={most_patience}
      on.slide={planner.try_out((edit it) => it.patience = value)}
    />
  </section>
}

view Slider(
  label: Str,
  reading: Str,
  setting: Int,
  least: Int,
  most: Int,
  disabled: Bool = false,
  on.slide: Int,
) {
  var is_held = false
  var replacements = 0

  // The browser goes on dragging a slider until it's let go, or replaced.
  task call_off {
    restart on planner.times_called_off

    if @is_held { @replacements += 1 }
    @is_held = false
  }

  <label class="slider" class.unused={disabled}>
    <span>{label}</span>
    <input
      type="range"
      aria-label={label}
      aria-valuetext={reading}
      min={least}
      max={most}
      disabled={disabled}
      value={setting}
      key={@replacements}
      autofocus={@replacements > 0}
      on.pointerdown={@is_held = event.button == 0}
      on.pointerup={@is_held = false}
      on.pointercancel={@is_held = false}
      on.input={on.slide(value)}
      on.change={planner.settle()}
    />
    <span class="reading">{reading}</span>
  </label>
}
