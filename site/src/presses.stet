// Telling a press that's meant for the page from one that only closes something or stops a scroll.
import browser

// A pointerdown doesn't say whether it's part of a double click. These limits suit a finger too.
const double_click_time = 500ms
const double_click_pixels = 30.0

// A glide's last moves are far apart, so the page isn't still until it has rested for this long.
const settling_time = 200ms

// A second half is that of a double click whose first half closed something.
type Purpose = deliberate | closing | second_half | stopping

// What the latest press is for, and what it could close.
var purpose = Purpose.deliberate
var closable: Element? = none

// The end of a click, for as long as it could still become a double click.
var first_half: browser.PointerEvent? = none

pub live may_paint = @purpose == :deliberate

// These hear each event before anything else does, and so before a press has closed anything.
task follow_presses {
  window.on_pointerdown(event => begin_press(event), capture: true)
  window.on_pointerup(event => end_press(event), capture: true)
  window.on_mousedown(event => drop_if_second_half(event), capture: true)
  window.on_click(event => drop_if_second_half(event), capture: true)
  window.on_keydown(_ => @purpose = :deliberate, capture: true)
  window.on_scroll(_ => settle(), capture: true)

  // A page that's been pinched larger scrolls within this. It matters only once there's a finger,
  // and any test that reaches it needs Chromium.
  await Window.wait_for(["touchstart"])
  if window.visual_viewport is some(zoomed) { zoomed.on_scroll(_ => settle()) }
  await sleep(forever)
}

fn begin_press(event: browser.PointerEvent) {
  if is_second_half(event) {
    @purpose = :second_half
    event.stop_propagation()
    return
  }

  popup = document.query_selector("dialog, [role=dialog], [role=menu]")
  @closable = event.target_element?.closest(".toast") else popup
  @purpose = if popup is not none {
    :closing
  } else if settle.running and event.pointer_type != "mouse" {
    :stopping
  } else {
    :deliberate
  }
}

fn end_press(event: browser.PointerEvent) {
  if @purpose != :second_half { expect_second_half(event) }
}

action expect_second_half(event: browser.PointerEvent) {
  restart if running

  @first_half = event
  await listen_for(double_click_time)
  @first_half = none
}

fn is_second_half(event: browser.PointerEvent) -> Bool {
  first = @first_half else return false
  if @closable?.is_connected != false { return false }
  (event.client_x - first.client_x).hypot(event.client_y - first.client_y) <= double_click_pixels
}

fn drop_if_second_half(event: MouseEvent) {
  if @purpose != :second_half { return }
  event.prevent_default()
  event.stop_propagation()
}

action settle() {
  restart if running

  await listen_for(settling_time)
}

// The time counts from the next frame, since a page that's busy with a large plan hears no presses.
fn listen_for(time: Duration) {
  _ = await Window.next_frame()
  await sleep(time)
}
