// The list that Prune has of her cuts, and Events has of her storms and the wall's changes.
import browser
import icons { Icon }
import ../state/playback
import ../state/presses
import ../tree/calendar { Year }

// It takes the focus when a row that had it is removed.
pub view OutcomeList(heading: Str, hint: Str, is_empty: Bool, children: view()) {
  <section id="outcomes" class="group" tabindex="-1">
    <h2>{heading}</h2>
    <ul>children()</ul>
    <p class="hint">
      if is_empty { "None yet. " }
      {hint}
    </p>
  </section>
}

// `told` says what it came to, and is none until that's known. Any children go on a second line.
pub view OutcomeRow(
  icon: icons.Drawing,
  year: Year,
  told: Text?,
  remove_label: Str,
  on.remove,
  children: view() = view() {},
  ...li,
) {
  <li ...>
    <Icon name={icon}/>
    <button class="link" on.click={playback.go_to(year)}>"Year {year}"</button>
    <span class="outcome">{told else "regrowing…"}</span>
    <RemoveButton label={remove_label} on.remove={on.remove()}/>
    children()
  </li>
}

// The next row moves up under the pointer, where the rest of a double click would remove it too.
view RemoveButton(label: Str, on.remove) {
  fn remove(event: PointerEvent) {
    if presses.click_is_repeat(event, :remover) { return }

    // So would a stray key, after a tap that has left the focus here unseen.
    if event.touch {
      document.element("section#outcomes").focus(prevent_scroll: true)
    }

    on.remove()
  }

  <button class="ghost icon small" aria-label={label} on.click={remove(event)}>
    <Icon name={icons.x}/>
  </button>
}
