// Scheduling storms, and the list of them and the wall's changes.
import icons { Icon }
import ../state/planner
import ../state/playback
import ../tree/calendar { Year, last_year }
import ../tree/outcomes { upheaval_outcomes }
import ../tree/storm { Quarter, Speed, Storm, speed_step, strongest, weakest }
import ../words { count_shoots }
import ./outcome_list { OutcomeList, OutcomeRow }
import ./wall_years { WallDownChoice, WallUpChoice }

var next_storm = Storm { from: :west, speed: 110 }

pub view EventsPanel() {
  live outcomes = upheaval_outcomes(planner.plan, playback.life)

  fn schedule_storm() {
    playback.pause()
    planner.add_storm(playback.wanted_year, @next_storm)
  }

  <section class="group">
    <h2>"Storm in year {playback.wanted_year}"</h2>
    <p>
      "Pick a year on the timeline. A storm snaps thick limbs whose leaves have too little shelter."
    </p>
    <div class="fields">
      <QuarterChoice
        label="Storm’s side"
        from={@next_storm.from}
        on.pick={@next_storm.from = value}
      />
      <SpeedChoice
        label="Storm’s speed"
        speed={@next_storm.speed}
        on.pick={@next_storm.speed = value}
      />
    </div>
    <button class="primary" on.click={schedule_storm()}>
      <Icon name={icons.cloud_lightning}/>
      if planner.plan.storms.has(playback.wanted_year) {
        "Replace the storm"
      } else {
        "Schedule the storm"
      }
    </button>
  </section>
  <OutcomeList
    heading="Storms and the wall’s changes"
    hint="The wall and its years are set under Plant. In each year the storm comes first, then any change to the wall, and then your cuts."
    is_empty={@outcomes.is_empty()}
  >
    for outcome in @outcomes {
      match outcome.of {
        :storm(_) => <StormRow year={outcome.year} shoots={outcome.shoots}/>
        :wall_up => <WallUpRow year={outcome.year} shoots={outcome.shoots}/>
        :wall_down => <WallDownRow year={outcome.year} shoots={outcome.shoots}/>
      }
    }
  </OutcomeList>
}

view StormRow(year: Year, shoots: Int?) {
  fn move_to(chosen: Year) {
    planner.move_storm(year, chosen)
    Window.focus("storm-{chosen}")
  }

  storm = planner.plan.storms.get(year) else return
  name = "the storm in year {year}"

  <OutcomeRow
    class="storm"
    icon={icons.cloud_lightning}
    year={year}
    told={shoots.map(it => "storm breaks {count_shoots(it)}")}
    remove_label="Remove {name}"
    on.remove={planner.remove_storm(year)}
  >
    <div class="fields">
      // Other storms' years are left out, or an arrow key would replace each one that it passed.
      <select id="storm-{year}" aria-label="Year of {name}" value={year} on.change={move_to(value)}>
        for choice in 1..=last_year {
          if choice == year or not planner.plan.storms.has(choice) {
            <option value={choice}>"year {choice}"</option>
          }
        }
      </select>
      <QuarterChoice
        label="Side of {name}"
        from={storm.from}
        on.pick={planner.change_storm(year, (edit it) => it.from = value)}
      />
      <SpeedChoice
        label="Speed of {name}"
        speed={storm.speed}
        on.pick={planner.change_storm(year, (edit it) => it.speed = value)}
      />
    </div>
  </OutcomeRow>
}

view WallUpRow(year: Year, shoots: Int?) {
  <OutcomeRow
    class="wall"
    icon={icons.brick_wall}
    year={year}
    told={shoots.map(it => "builders take {count_shoots(it)}")}
    remove_label="Remove the wall’s going up, so it stands from the start"
    on.remove={planner.put_wall_up(none)}
  >
    <div class="fields"><span>"The wall goes up"</span><WallUpChoice/></div>
  </OutcomeRow>
}

view WallDownRow(year: Year, shoots: Int?) {
  <OutcomeRow
    class="wall"
    icon={icons.brick_wall}
    year={year}
    told={shoots.map(it => "pulling down takes {count_shoots(it)}")}
    remove_label="Remove the wall’s coming down"
    on.remove={planner.take_wall_down(none)}
  >
    <div class="fields"><span>"The wall comes down"</span><WallDownChoice/></div>
  </OutcomeRow>
}

view QuarterChoice(label: Str, from: Quarter, on.pick: Quarter) {
  <select aria-label={label} value={from} on.change={on.pick(value)}>
    for quarter in Quarter.all { <option value={quarter.name}>{quarter.label}</option> }
  </select>
}

view SpeedChoice(label: Str, speed: Speed, on.pick: Speed) {
  <select aria-label={label} value={speed} on.change={on.pick(value)}>
    for choice in weakest..=strongest by speed_step {
      <option value={choice}>"{choice} km/h"</option>
    }
  </select>
}
