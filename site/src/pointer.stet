// Follows each press, anywhere on the page, to tell whether it's aimed at what's under it.
import browser
import ./rules/gestures { Gesture }

data Press { id: Int, x: F64, y: F64, gesture: Gesture, is_down: Bool = true }

// This is the latest, and is kept once it's over.
var press = Press { id: -1, x: 0.0, y: 0.0, gesture: :scroll, is_down: false }

// These are heard ahead of the views' own handlers.
task follow_presses {
  window.on_pointerdown(event => begin(event), capture: true)
  window.on_pointermove(event => follow(event), capture: true)
  window.on_pointerup(event => lift(event), capture: true)
  window.on_pointercancel(event => cancel(event), capture: true)
  await until false
}

pub fn is_pressing(id: Int) -> Bool { id == @press.id and @press.is_down }

// Whether this pointer's press is known, by now, to be a click or a drag.
pub fn is_aimed(id: Int) -> Bool { id == @press.id and @press.gesture is :click | :drag }

pub fn is_dragged(id: Int) -> Bool { id == @press.id and @press.gesture == :drag }

fn begin(event: browser.PointerEvent) {
  // A second finger can't disturb a drag. Before one has begun, the two are taken for a pinch.
  if @press.is_down and event.pointer_id != @press.id {
    if @press.gesture == :unknown { @press.gesture = :scroll }
    return
  }

  if event.button != 0 { return }
  gesture: Gesture = if event.pointer_type == "mouse" { :drag } else { :unknown }
  @press = Press { id: event.pointer_id, x: event.client_x, y: event.client_y, gesture }
}

// A busy page gets many moves as one, and may never be told that the browser took them to scroll.
fn follow(event: browser.PointerEvent) {
  if event.pointer_id != @press.id or not @press.is_down { return }
  if event.supports("getCoalescedEvents") {
    for move in event.get_coalesced_events() { note_place(move) }
  }

  note_place(event)
}

fn lift(event: browser.PointerEvent) {
  if event.pointer_id != @press.id or not @press.is_down { return }
  @press.is_down = false
  note_place(event)
}

fn cancel(event: browser.PointerEvent) {
  if event.pointer_id != @press.id { return }
  @press = Press { ..@press, gesture: :scroll, is_down: false }
}

fn note_place(event: browser.PointerEvent) {
  (across, down) = (event.client_x - @press.x, event.client_y - @press.y)
  @press.gesture = @press.gesture.after_finger(across, down, not @press.is_down)
}
