// A press saves the entry that was being typed, and that may move things before the pointer is let
// go. The browser then sends the click to the wrong element, so this passes it to the right one.
// map/anchor.stet does the same for a tap or a drag on the map, which don't wait for a click.
import browser

const controls = "button, label, select, summary, g[role=switch]"

// A pointer that has gone farther than this, in pixels, may have been dragged off its control.
const wobble = 12.0

// The control that's being pressed, and where, if a field had the focus until then.
var pressed: (Element, F64, F64)? = none

// It listens for as long as the element whose `on.mount` calls it.
pub fn keep_on_target() {
  window.on_pointerdown(press => {
    @pressed = none
    if document.active_element?.tag_name != "INPUT" { return }
    control = press.target_element?.closest(controls) else return
    @pressed = (control, press.client_x, press.client_y)
  }, capture: true)

  window.on_click(click => {
    (control, x, y) = @pressed.take() else return
    if control.contains(click.target_element) { return }
    if (click.client_x - x).hypot(click.client_y - y) > wobble { return }
    click.stop_propagation()
    click.prevent_default()
    pass_on(control, click.detail)
  }, capture: true)
}

// A click that's sent to a link would follow it, so Stet counts sending any event as a use of
// browser.Navigation. Nothing here means to leave the page, and a claim in app.stet keeps that
// access to this action.
action pass_on(control: Element, count: Int) {
  overlap if running

  _ = await control.dispatch_event(
    MouseEvent("click", detail: count, bubbles: true, cancelable: true)
  )
}
