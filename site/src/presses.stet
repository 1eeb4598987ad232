// Telling a press that's meant for the page from one that only closes something.
import browser

// A page can't read the system's own limits for a double click. These suit a finger too.
const double_click_time = 500ms
const double_click_pixels = 30.0

// A second half is that of a double click whose first half closed something.
type Purpose = deliberate | closing | second_half

// What the latest press is for, and what it could close.
var purpose = Purpose.deliberate
var closable: Element? = none

// The end of a click, for as long as it could still become a double click.
var first_half: browser.PointerEvent? = none

pub live may_paint = @purpose == :deliberate

// These hear each event before anything else does, and so before a press has closed anything.
task follow_presses {
  window.on_pointerdown(event => begin_press(event), capture: true)
  window.on_pointerup(event => end_press(event), capture: true)
  window.on_mousedown(event => drop_if_second_half(event), capture: true)
  window.on_click(event => drop_if_second_half(event), capture: true)
  window.on_keydown(_ => @purpose = :deliberate, capture: true)
  await sleep(forever)
}

fn begin_press(event: browser.PointerEvent) {
  if is_second_half(event) {
    @purpose = :second_half
    event.stop_propagation()
    return
  }

  popup = document.query_selector("dialog, [role=dialog], [role=menu]")
  @purpose = if popup is none { :deliberate } else { :closing }
  @closable = event.target_element?.closest(".toast") else popup
}

fn end_press(event: browser.PointerEvent) {
  if @purpose != :second_half { expect_second_half(event) }
}

action expect_second_half(event: browser.PointerEvent) {
  restart if running

  @first_half = event

  // Saving a large plan keeps the page busy, and a press can't be heard until that's over.
  _ = await Window.next_frame()
  await sleep(double_click_time)
  @first_half = none
}

fn is_second_half(event: browser.PointerEvent) -> Bool {
  first = @first_half else return false
  if @closable?.is_connected != false { return false }
  (event.client_x - first.client_x).hypot(event.client_y - first.client_y) <= double_click_pixels
}

fn drop_if_second_half(event: MouseEvent) {
  if @purpose != :second_half { return }
  event.prevent_default()
  event.stop_propagation()
}
