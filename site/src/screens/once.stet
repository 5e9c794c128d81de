// A verdict redraws the screen, so the second half of a double click would land on whichever button
// had taken its place. These buttons ignore it.
pub view OnceButton(on.press, children: view(), ...button) {
  <button type="button" on.click={if event.click_count <= 1 { on.press() }} ...>
    children()
  </button>
}
