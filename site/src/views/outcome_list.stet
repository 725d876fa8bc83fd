// The list that Prune has of her cuts, and Events has of her storms and the wall's changes.
import icons { Icon }
import ../state/playback
import ../tree/calendar { Year }
import ./remove_button { RemoveButton }

// It takes the focus when a row that had it is removed.
pub view OutcomeList(heading: Str, hint: Str, is_empty: Bool, children: view()) {
  <section class="group" tabindex="-1">
    <h2>{heading}</h2>
    <ul>children()</ul>
    <p class="hint">
      if is_empty { "None yet. " }
      {hint}
    </p>
  </section>
}

// `told` says what it came to, and is none until that's known. Any children go on a second line.
pub view OutcomeRow(
  icon: icons.Drawing,
  year: Year,
  told: Text?,
  remove_label: Str,
  on.remove,
  children: view() = view() {},
  ...li,
) {
  <li ...>
    <Icon name={icon}/>
    <button class="link" on.click={playback.go_to(year)}>"Year {year}"</button>
    <span class="outcome">{told else "regrowing…"}</span>
    <RemoveButton label={remove_label} on.remove={on.remove()}/>
    children()
  </li>
}
