// A click that comes straight from a field. The browser would leave the field as the press begins.
// The entry could then move the control, or cover it with a notice, and the release would miss it.
// So the field is left at the release, when the click has its target and is about to be sent.
import browser

const fields = "input:not([type])"
const controls = "button, label, input, select"

// These act at the release, where a list or another field acts as it's pressed.
const clicked_controls = "button, label, [type=checkbox]"

// These can't wait for the entry. A slide builds on it, and it may be what enables a button.
const eager_controls = "[type=range], button:disabled"

type Press = still_in_field(control: Element) | out_of_field(control: Element, pressed_at: DOMRect)

var press: Press? = none

// Listening here covers the buttons inside Stet's parts too. A tap also sends the mouse's events.
pub fn watch_clicks_from_fields() {
  document.on_pointerdown(event => begin(event), capture: true)
  document.on_mousedown(event => hold_focus(event), capture: true)
  document.on_mouseup(_ => release(), capture: true)
  document.on_click(event => redirect_miss(event), capture: true)
}

fn focused_field() -> Element? { (try document.active_element).closest(fields) }

// The control that's being pressed, if it's of this kind and a field still has the focus.
fn pressed_from_field(event: MouseEvent, kind: Str) -> Element? {
  if event.button != 0 or focused_field() is none { return none }

  control = try (try event.target_element).closest(controls)
  if control.matches(kind) { control } else { none }
}

fn leave_field() {
  if focused_field() is some(field) { field.blur() }
}

fn begin(event: MouseEvent) {
  @press = none
  control = pressed_from_field(event, eager_controls) else return
  @press = :out_of_field(control, control.get_bounding_client_rect())
  leave_field()
}

fn hold_focus(event: MouseEvent) {
  if @press is some(:out_of_field(control, _)) {
    if not control.contains(event.target_element) { event.prevent_default() }
  } else if pressed_from_field(event, clicked_controls) is some(control) {
    event.prevent_default()
    @press = :still_in_field(control)
  }
}

fn release() {
  some(:still_in_field(control)) = @press else return
  leave_field()
  control.focus(focus_visible: false, prevent_scroll: true)
}

// A control that couldn't wait may have moved. A click on the place where it was is still its own.
fn redirect_miss(event: MouseEvent) {
  some(:out_of_field(control, place)) = @press.take() else return
  is_in_place =
    place.left <= event.client_x <= place.right and place.top <= event.client_y <= place.bottom
  if control.contains(event.target_element) or not is_in_place { return }

  event.prevent_default()
  event.stop_propagation()
  if control.as<HTMLElement>() is some(missed) { click(missed) }
}

action click(control: HTMLElement) {
  overlap if running

  if control.is_connected { await control.click() }
}
