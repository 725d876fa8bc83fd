import icons { Icon }
import ../state/playback
import ../state/printer { print_height, print_width }
import ../state/studio { restyle }
import ../words { name_tree }

pub view PortraitPanel() {
  live style = studio.style

  <section class="group">
    <h2>"Title"</h2>
    <input
      aria-label="Title"
      maxlength="70"
      placeholder={name_tree(playback.life, playback.year)}
      value={@style.title}
      on.input={restyle((edit it) => it.title = copy value)}
    />
  </section>
  <section class="group">
    <h2>"Draw it with"</h2>
    <Switch
      label="Leaves"
      hint="or bare, as in winter"
      is_on={@style.has_leaves}
      on.flip={restyle((edit it) => it.has_leaves = value)}
    />
    <Switch
      label="Color"
      hint="or black ink alone"
      is_on={@style.has_color}
      on.flip={restyle((edit it) => it.has_color = value)}
    />
    <Switch
      label="Ghosts"
      hint="of the limbs it has lost"
      is_on={@style.has_ghosts}
      on.flip={restyle((edit it) => it.has_ghosts = value)}
    />
    <Switch
      label="One scale"
      hint="for all eighty years"
      is_on={studio.has_one_scale}
      on.flip={studio.set_one_scale(value)}
    />
  </section>
  <section class="group">
    <button class="primary large" aria-busy={printer.is_saving} on.click={printer.save_drawing()}>
      <Icon name={icons.download}/>
      "Save the ink drawing"
    </button>
    <p class="hint">
      "A PNG of year {playback.wanted_year}, {print_width} by {print_height} pixels."
    </p>
  </section>
}

view Switch(label: Str, hint: Str, is_on: Bool, on.flip: Bool) {
  <label>
    <input
      type="checkbox"
      role="switch"
      aria-label={label}
      checked={is_on}
      on.change={on.flip(checked)}
    />
    <span>"{label} " <span class="hint">{hint}</span></span>
  </label>
}
