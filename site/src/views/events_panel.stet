// Scheduling storms, and the list of them and the wall's changes.
import icons { Icon }
import ../state/planner
import ../state/playback
import ../tree/calendar { Year, last_year }
import ../tree/schedule { Event, list_events }
import ../tree/storm { Quarter, Speed, Storm, speed_step, strongest, weakest }
import ../words { count_shoots }
import ./remove_button { RemoveButton }
import ./wall_years { WallDownChoice, WallUpChoice }

var next_storm = Storm { from: :west, speed: 110 }

pub view EventsPanel() {
  live events = list_events(planner.plan, playback.life)

  fn schedule_storm() {
    playback.pause()
    planner.add_storm(playback.wanted_year, @next_storm)
  }

  <section class="group">
    <h2>"Storm in year {playback.wanted_year}"</h2>
    <p>
      "Pick a year on the timeline. A storm snaps thick limbs whose leaves have too little shelter."
    </p>
    <div class="fields">
      <QuarterChoice
        label="Storm’s side"
        from={@next_storm.from}
        on.pick={@next_storm.from = value}
      />
      <SpeedChoice
        label="Storm’s speed"
        speed={@next_storm.speed}
        on.pick={@next_storm.speed = value}
      />
    </div>
    <button class="primary" on.click={schedule_storm()}>
      <Icon name={icons.cloud_lightning}/>
      if planner.plan.storms.has(playback.wanted_year) {
        "Replace the storm"
      } else {
        "Schedule the storm"
      }
    </button>
  </section>
  <section class="group" tabindex="-1">
    <h2>"Storms and the wall’s changes"</h2>
    <ul>
      for event in @events {
        <li class.storm={event.kind is :storm(_)}>
          match event.kind {
            :storm(_) => <StormRow event={event}/>
            :wall_up => <WallUpRow event={event}/>
            :wall_down => <WallDownRow event={event}/>
          }
        </li>
      }
    </ul>
    <p class="hint">
      if @events.is_empty() { "None yet. " }
      "The wall and its years are set under Plant. In each year the storm comes first, then any change to the wall, and then your cuts."
    </p>
  </section>
}

view StormRow(event: Event) {
  fn move_to(year: Year) {
    planner.move_storm(event.year, year)
    Window.focus("storm-{year}")
  }

  storm = planner.plan.storms.get(event.year) else return
  name = "the storm in year {event.year}"

  <Summary event={event} doing="storm breaks"><Icon name={icons.cloud_lightning}/></Summary>
  <RemoveButton label="Remove {name}" on.remove={planner.remove_storm(event.year)}/>
  <div class="fields">
    // Other storms' years are left out, or an arrow key would replace each one that it passed.
    <select
      id="storm-{event.year}"
      aria-label="Year of {name}"
      value={event.year}
      on.change={move_to(value)}
    >
      for year in 1..=last_year {
        if year == event.year or not planner.plan.storms.has(year) {
          <option value={year}>"year {year}"</option>
        }
      }
    </select>
    <QuarterChoice
      label="Side of {name}"
      from={storm.from}
      on.pick={planner.change_storm(event.year, (edit it) => it.from = value)}
    />
    <SpeedChoice
      label="Speed of {name}"
      speed={storm.speed}
      on.pick={planner.change_storm(event.year, (edit it) => it.speed = value)}
    />
  </div>
}

view WallUpRow(event: Event) {
  <Summary event={event} doing="builders take"><Icon name={icons.brick_wall}/></Summary>
  <RemoveButton
    label="Remove the wall’s going up, so it stands from the start"
    on.remove={planner.put_wall_up(none)}
  />
  <div class="fields"><span>"The wall goes up"</span><WallUpChoice/></div>
}

view WallDownRow(event: Event) {
  <Summary event={event} doing="pulling down takes"><Icon name={icons.brick_wall}/></Summary>
  <RemoveButton label="Remove the wall’s coming down" on.remove={planner.take_wall_down(none)}/>
  <div class="fields"><span>"The wall comes down"</span><WallDownChoice/></div>
}

view Summary(event: Event, doing: Str, children: view()) {
  children()
  <button class="link" on.click={playback.go_to(event.year)}>"Year {event.year}"</button>
  <span class="outcome">
    if event.shoots is some(shoots) { "{doing} {count_shoots(shoots)}" } else { "regrowing…" }
  </span>
}

view QuarterChoice(label: Str, from: Quarter, on.pick: Quarter) {
  <select aria-label={label} value={from} on.change={on.pick(value)}>
    for quarter in Quarter.all { <option value={quarter.name}>{quarter.label}</option> }
  </select>
}

view SpeedChoice(label: Str, speed: Speed, on.pick: Speed) {
  <select aria-label={label} value={speed} on.change={on.pick(value)}>
    for choice in weakest..=strongest by speed_step {
      <option value={choice}>"{choice} km/h"</option>
    }
  </select>
}
