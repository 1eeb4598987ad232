// Telling a press that's meant for the page from one that only closes something or stops a scroll.
import browser

// A pointerdown doesn't say whether it's part of a double click. These limits suit a finger too.
const double_click_time = 500ms
const double_click_pixels = 30.0

// A glide's last moves are far apart, so the page isn't still until it has rested for this long.
const settling_time = 200ms

type Purpose =
  | deliberate
  | incidental   // It closes a popup or stops a scroll. It changes no cell, but other buttons work.
  | second_half  // It ends a double click whose first half closed something, and does nothing.

var purpose = Purpose.deliberate

// The toast that the latest press landed on, and the dialog, menu or panel that was open then.
var pressed_toast: Element? = none
var open_popup: Element? = none

// The end of a click, for as long as it could still become a double click.
var first_half: browser.PointerEvent? = none

// Whether the latest press may make a stroke, fill a gap or free wasted cells.
pub live may_change_cells = @purpose == :deliberate

// These hear each event before anything else does, and so before a press has closed anything.
task follow_presses {
  window.on_pointerdown(event => begin_press(event), capture: true)
  window.on_pointerup(event => end_press(event), capture: true)
  window.on_mousedown(event => drop_if_second_half(event), capture: true)
  window.on_click(event => drop_if_second_half(event), capture: true)
  window.on_keydown(_ => @purpose = :deliberate, capture: true)
  window.on_scroll(_ => settle(), capture: true)

  // A page that's been pinched larger scrolls within this. It matters only once there's a finger,
  // and any test that reaches it needs Chromium.
  await Window.wait_for(["touchstart"])
  if window.visual_viewport is some(zoomed) { zoomed.on_scroll(_ => settle()) }
  await sleep(forever)
}

fn begin_press(event: browser.PointerEvent) {
  if is_second_half(event) {
    @purpose = :second_half
    event.stop_propagation()
    return
  }

  @pressed_toast = event.target_element?.closest(".toast")
  @open_popup = document.query_selector("dialog, [role=dialog], [role=menu]")

  // A finger or a pen stops a gliding page by touching it, and can't aim at a moving cell.
  stops_scroll = settle.running and event.pointer_type != "mouse"
  @purpose = if @open_popup is not none or stops_scroll { :incidental } else { :deliberate }
}

fn end_press(event: browser.PointerEvent) {
  if @purpose != :second_half { expect_second_half(event) }
}

action expect_second_half(event: browser.PointerEvent) {
  restart if running

  @first_half = event
  await listen_for(double_click_time)
  @first_half = none
}

// Quick clicks all count, unless the first closed something and uncovered what was behind it.
fn is_second_half(event: browser.PointerEvent) -> Bool {
  first = @first_half else return false
  distance = (event.client_x - first.client_x).hypot(event.client_y - first.client_y)
  latest_press_closed_something() and distance <= double_click_pixels
}

// A press on a toast can close that toast, and any other can close the popup. Whatever has closed
// is no longer connected to the page.
fn latest_press_closed_something() -> Bool {
  if @pressed_toast is some(toast) { return not toast.is_connected }
  @open_popup is some(popup) and not popup.is_connected
}

fn drop_if_second_half(event: MouseEvent) {
  if @purpose != :second_half { return }
  event.prevent_default()
  event.stop_propagation()
}

// This is running for as long as the page may still be scrolling.
action settle() {
  restart if running

  await listen_for(settling_time)
}

// The time counts from the next frame, since a page that's busy with a large plan hears no presses.
fn listen_for(time: Duration) {
  _ = await Window.next_frame()
  await sleep(time)
}
