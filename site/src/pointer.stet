// Follows each press, anywhere on the page, to tell whether it's aimed at what's under it.
import browser
import ./rules/gestures { Gesture }

// A glide is over once nothing has scrolled for this long.
const time_to_rest = 150ms

data Press {
  id: Int = -1,
  is_mouse: Bool = false,
  x: F64 = 0.0,
  y: F64 = 0.0,
  time: F64 = 0.0,
  gesture: Gesture = :unknown,
  is_down: Bool = false,
}

// This is the latest, and is kept once it's over.
var press = Press {}

// When the last glide ended, on the clock that events are stamped by.
var came_to_rest = 0.0

// These are heard ahead of the views' own handlers.
task follow_presses {
  window.on_pointerdown(event => begin(event), capture: true)
  window.on_pointermove(event => follow(event), capture: true)
  window.on_pointerup(event => lift(event), capture: true)
  window.on_pointercancel(event => cancel(event), capture: true)
  window.on_wheel(_ => glide(), capture: true, passive: true)
  window.on_scroll(_ => note_scroll(), capture: true)
  window.visual_viewport?.on_scroll(_ => note_scroll())
  await until false
}

// A jump to a tie is over at once, and isn't a glide.
fn note_scroll() {
  if glide.running or @press.gesture == :scroll { glide() }
}

// A busy page hears of a scroll late, but no later than its next frames.
action glide() {
  restart if running

  await sleep(time_to_rest)
  _ = await Window.next_frame()
  @came_to_rest = await Window.next_frame()
}

pub fn is_pressing(id: Int) -> Bool { id == @press.id and @press.is_down }

// Whether this pointer's press is known, by now, to be a click or a drag.
pub fn is_aimed(id: Int) -> Bool { id == @press.id and @press.gesture is :click | :drag }

pub fn is_dragged(id: Int) -> Bool { id == @press.id and @press.gesture == :drag }

fn begin(event: browser.PointerEvent) {
  // A second finger can't disturb a drag. Before one has begun, the two are taken for a pinch.
  if @press.is_down and event.pointer_id != @press.id {
    if @press.gesture == :unknown { @press.gesture = :scroll }
    return
  }

  if event.button != 0 { return }
  is_mouse = event.pointer_type == "mouse"
  @press = Press {
    id: event.pointer_id,
    is_mouse,
    x: event.client_x,
    y: event.client_y,
    time: event.time_stamp,
    gesture: if is_mouse { :drag } else { :unknown },
    is_down: true,
  }
}

// A busy page gets many moves as one, and may never be told that the browser took them to scroll.
fn follow(event: browser.PointerEvent) {
  if event.pointer_id != @press.id or not @press.is_down { return }
  if event.supports("getCoalescedEvents") {
    for move in event.get_coalesced_events() { note_place(move) }
  }

  note_place(event)
}

fn lift(event: browser.PointerEvent) {
  if event.pointer_id != @press.id or not @press.is_down { return }
  @press.is_down = false
  note_place(event)
}

fn cancel(event: browser.PointerEvent) {
  if event.pointer_id != @press.id { return }
  @press = Press { ..@press, gesture: :scroll, is_down: false }
  glide()
}

fn note_place(event: browser.PointerEvent) {
  if @press.gesture == :unknown and (glide.running or @press.time < @came_to_rest) {
    @press.gesture = :scroll
  }

  (across, down) = (event.client_x - @press.x, event.client_y - @press.y)
  @press.gesture = @press.gesture.after_finger(across, down, not @press.is_down)
  if @press.gesture == :scroll { glide() }
}
