import icons { Icon }

// Takes its row out of a list.
pub view RemoveButton(label: Str, on.remove) {
  var taps = 0

  // The next row moves up under the pointer, where the rest of a double click would remove it too.
  // A browser may not count taps, but Stet drops a second one if the first replaced the button.
  fn remove(event: PointerEvent) {
    if event.click_count > 1 { return }
    if event.touch { @taps += 1 }
    on.remove()
  }

  <button class="ghost icon small" aria-label={label} key={@taps} on.click={remove(event)}>
    <Icon name={icons.x}/>
  </button>
}
