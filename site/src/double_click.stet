// Drops the rest of a double click or tap that began on a dialog's button. By then the dialog may
// have closed or changed, and left the pointer over something that the player never aimed at. The
// same goes for one that began anywhere else off the sea, such as on a banner, and ends on it.
import browser
import ./picture/layout { Point }

// Half a second, and a little more for the second press to reach the page.
const longest_gap = 550ms

// How far apart the two halves can land, in pixels. A finger or a stylus is lifted in between.
const mouse_reach = 6.0
const finger_reach = 24.0

// The last click off the sea, until its time is up or the pointer has moved on.
data Click { spot: Point, is_on_dialog_button: Bool }

var first: Click? = none

// Whether the latest press was a second half, or a third.
var is_dropping = false

// These listeners hear each event before any element does.
pub fn listen() {
  window.on_pointermove(event => forget_if_far(event), capture: true)
  window.on_pointerdown(event => on_down(event), capture: true)
  window.on_mousedown(event => drop(event), capture: true)
  window.on_pointerup(event => on_up(event), capture: true)
  window.on_click(event => on_click(event), capture: true)
}

fn on_down(event: browser.PointerEvent) {
  forget_if_far(event)
  @is_dropping = @first is some(click) and (click.is_on_dialog_button or is_on(event, "#sea"))
  drop(event)
}

fn on_up(event: browser.PointerEvent) {
  if not @is_dropping and not is_on(event, "#sea") {
    @first = Click { spot: spot_of(event), is_on_dialog_button: is_on(event, "dialog button") }
  }

  drop(event)
  forget_soon()
}

fn on_click(event: MouseEvent) {
  // A key makes a click too, which has no count.
  if event.detail == 0 { return }
  drop(event)
  forget_soon()
}

fn drop(event: Event) {
  if not @is_dropping { return }
  event.prevent_default()
  event.stop_propagation()
}

// A click may keep the page busy, as making an uncharted level does, so the time starts after that.
action forget_soon() {
  restart if running

  _ = await Window.next_frame()
  await sleep(longest_gap)
  @first = none
}

fn forget_if_far(event: browser.PointerEvent) {
  reach = if event.pointer_type == "mouse" { mouse_reach } else { finger_reach }
  if @first is some(click) and click.spot.distance(spot_of(event)) > reach { @first = none }
}

fn spot_of(event: MouseEvent) -> Point { Point { x: event.client_x, y: event.client_y } }

fn is_on(event: Event, selector: Str) -> Bool {
  event.target_element?.closest(selector) is not none
}
