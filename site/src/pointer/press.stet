// Follows each press, anywhere on the page, to tell whether it's aimed at what's under it.
import browser
import ../rules/gestures { Gesture }
import ./clicks
import ./double_clicks { Tap }
import ./glide
import ./messages

data Press {
  // No other press has this.
  number: Int = 0,
  // The browser's id for the mouse or the finger, until that lifts.
  held_by: Int? = none,
  is_mouse: Bool = false,
  x: F64 = 0.0,
  y: F64 = 0.0,
  began: F64 = 0.0,
  gesture: Gesture = :unknown,
}

var latest = Press {}

// These are heard ahead of the views' own handlers, and before a press makes any typing count.
task follow_presses {
  window.on_pointerdown(event => begin(event), capture: true)
  window.on_mousedown(event => note_button(event), capture: true)
  window.on_mousedown(_ => messages.give_up_focus(), capture: true)
  window.on_pointermove(event => follow(event), capture: true)
  window.on_pointerup(event => lift(event), capture: true)
  window.on_pointercancel(event => cancel(event), capture: true)
  window.on_wheel(_ => glide.prolong(), capture: true, passive: true)
  window.on_scroll(_ => note_scroll(), capture: true)
  window.visual_viewport?.on_scroll(_ => note_scroll())
  await until false
}

pub fn is_held_by(id: Int) -> Bool { @latest.held_by == id }

// Whether the latest press is known, by now, to be a click or a drag on what's under it.
pub fn is_aimed() -> Bool {
  @latest.gesture is :click | :drag and not double_clicks.is_stray()
}

pub fn is_dragged() -> Bool { @latest.gesture == :drag }

fn begin(event: browser.PointerEvent) {
  // A second finger can't disturb a drag. Before one has begun, the two are taken for a pinch.
  if clicks.under_way is not none and @latest.held_by is some(id) and id != event.pointer_id {
    if @latest.gesture == :unknown { @latest.gesture = :scroll }
    return
  }

  if event.button != 0 { return }
  @latest = Press {
    number: @latest.number + 1,
    held_by: event.pointer_id,
    is_mouse: event.pointer_type == "mouse",
    x: event.client_x,
    y: event.client_y,
    began: event.time_stamp,
  }

  clicks.begin_press(@latest.number)
  double_clicks.note_press(event, @latest.is_mouse)
  messages.note_press(event)
}

// Only this event says whether a mouse's press is the second half of a double click.
fn note_button(event: MouseEvent) {
  if @latest.is_mouse and @latest.gesture == :unknown {
    @latest.gesture = :click
    double_clicks.note_click_count(event.detail)
  }

  // A tap is only sent as a mouse's press once it has lifted, and on a busy page that may be late.
  if @latest.held_by is none and event.button == 0 {
    clicks.begin_press(@latest.number)
    clicks.wait_for_click()
  }
}

// A busy page gets many moves as one, and may never be told that the browser took them to scroll.
fn follow(event: browser.PointerEvent) {
  if not is_held_by(event.pointer_id) { return }
  if event.supports("getCoalescedEvents") {
    for move in event.get_coalesced_events() { note_place(move) }
  }

  note_place(event)

  // One of the browser's own menus may have taken the button's release.
  if @latest.is_mouse and event.buttons == 0 { clicks.end_press() }
}

fn lift(event: browser.PointerEvent) {
  if not is_held_by(event.pointer_id) { return }
  @latest.held_by = none
  note_place(event)
  if @latest.gesture != :scroll {
    double_clicks.note_tap(Tap { x: @latest.x, y: @latest.y, lifted_at: event.time_stamp })
  }

  if @latest.is_mouse or @latest.gesture == :click {
    clicks.wait_for_click()
  } else {
    clicks.end_press()
  }
}

fn cancel(event: browser.PointerEvent) {
  if not is_held_by(event.pointer_id) { return }
  @latest = Press { ..@latest, held_by: none, gesture: :scroll }
  clicks.end_press()
  glide.prolong()
}

fn note_place(event: browser.PointerEvent) {
  (across, down) = (event.client_x - @latest.x, event.client_y - @latest.y)
  if @latest.is_mouse {
    @latest.gesture = @latest.gesture.after_mouse(across, down)
    return
  }

  if @latest.gesture == :unknown and glide.has_moved_since(@latest.began) {
    @latest.gesture = :scroll
  }

  @latest.gesture = @latest.gesture.after_finger(across, down, @latest.held_by is none)
  if @latest.gesture == :scroll { glide.prolong() }
}

fn note_scroll() { glide.note_scroll(@latest.gesture == :scroll) }
