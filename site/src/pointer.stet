// Follows each press, anywhere on the page, to tell whether it's aimed at what's under it.
import browser
import ./rules/gestures { Gesture }

// A glide is over once nothing has scrolled for this long.
const time_to_rest = 150ms

// A finger that comes down this soon and this near after a tap, in milliseconds and pixels, is the
// second half of a double tap.
const double_tap_time = 500.0
const double_tap_reach = 40.0

// This is how long a press waits for the browser's click, which doesn't always come.
const time_for_click = 300ms

data Press {
  number: Int = 0,
  id: Int = -1,
  is_mouse: Bool = false,
  x: F64 = 0.0,
  y: F64 = 0.0,
  began: F64 = 0.0,
  ended: F64? = none,
  gesture: Gesture = :unknown,
  is_repeat: Bool = false,
  is_on_message: Bool = false,
  // Where the top of the track was, or none if the press was anywhere else.
  track_top: F64? = none,
}

fn Press.is_down(self) -> Bool { @ended is none }

// This is the latest, and is kept once it's over.
var press = Press { ended: 0.0 }

// This lasts until the press's click has been handled, which for a tap is some time after it lifts.
var is_under_way = false

// The number of the press that's under way, which no other has.
pub live under_way: Int? = if @is_under_way { @press.number } else { none }

// Whether that press began on the page itself, so that a message which comes up has to let it by.
pub live is_under_messages = @is_under_way and not @press.is_on_message

// This is the `track_top` of the last press that wasn't a repeat, not counting the latest.
var first_track_top: F64? = none

// When the last glide ended, on the clock that events are stamped by.
var came_to_rest = 0.0

// These are heard ahead of the views' own handlers, and before a press makes any typing count.
task follow_presses {
  window.on_pointerdown(event => begin(event), capture: true)
  window.on_mousedown(event => note_button(event), capture: true)
  window.on_mousedown(_ => leave_toast(), capture: true)
  window.on_pointermove(event => follow(event), capture: true)
  window.on_pointerup(event => lift(event), capture: true)
  window.on_pointercancel(event => cancel(event), capture: true)
  window.on_wheel(_ => glide(), capture: true, passive: true)
  window.on_scroll(_ => note_scroll(), capture: true)
  window.visual_viewport?.on_scroll(_ => note_scroll())

  // The first of these is heard after the click's handlers, unless one stops it, as a menu's does.
  window.on_click(_ => finish())
  window.on_click(_ => finish_after(0s), capture: true)
  await until false
}

// A jump to a tie is over at once, and isn't a glide.
fn note_scroll() {
  if glide.running or @press.gesture == :scroll { glide() }
}

// A busy page hears of a scroll late, but no later than its next frames.
action glide() {
  restart if running

  await sleep(time_to_rest)
  _ = await Window.next_frame()
  @came_to_rest = await Window.next_frame()
}

pub fn is_pressing(id: Int) -> Bool { id == @press.id and @press.is_down() }

// Whether the latest press is known, by now, to be a click or a drag on what's under it. The
// second half of a double click is only aimed at the track if the first half found it there.
pub fn is_aimed() -> Bool {
  @press.gesture is :click | :drag
    and (not @press.is_repeat or @press.track_top == @first_track_top)
}

pub fn is_dragged() -> Bool { @press.gesture == :drag }

fn begin(event: browser.PointerEvent) {
  // A second finger can't disturb a drag. Before one has begun, the two are taken for a pinch.
  if @is_under_way and @press.is_down() and event.pointer_id != @press.id {
    if @press.gesture == :unknown { @press.gesture = :scroll }
    return
  }

  if event.button != 0 { return }
  if not @press.is_repeat { @first_track_top = @press.track_top }
  is_mouse = event.pointer_type == "mouse"
  finish_after.stop()
  @is_under_way = true
  @press = Press {
    number: @press.number + 1,
    id: event.pointer_id,
    is_mouse,
    x: event.client_x,
    y: event.client_y,
    began: event.time_stamp,
    is_repeat: not is_mouse and follows_tap(event),
    is_on_message: event.target_element?.closest(".toasts, #notices") is not none,
    track_top: event.target_element?.closest(".rows")?.get_bounding_client_rect().top,
  }
}

fn follows_tap(event: browser.PointerEvent) -> Bool {
  ended = @press.ended else return false
  @press.gesture != :scroll
    and event.time_stamp - ended <= double_tap_time
    and max((event.client_x - @press.x).abs(), (event.client_y - @press.y).abs())
      <= double_tap_reach
}

// The browser counts a mouse's clicks, at the pace that the device is set to, but only says so
// here.
fn note_button(event: MouseEvent) {
  if @press.is_mouse and @press.gesture == :unknown {
    @press = Press { ..@press, gesture: :click, is_repeat: event.detail > 1 }
  }

  // A tap is only sent as a mouse's press once it has lifted, and on a busy page that may be late.
  if not @press.is_down() and event.button == 0 {
    @is_under_way = true
    finish_after(time_for_click)
  }
}

// A busy page gets many moves as one, and may never be told that the browser took them to scroll.
fn follow(event: browser.PointerEvent) {
  if event.pointer_id != @press.id or not @press.is_down() { return }
  if event.supports("getCoalescedEvents") {
    for move in event.get_coalesced_events() { note_place(move) }
  }

  note_place(event)

  // One of the browser's own menus may have taken the button's release.
  if @press.is_mouse and event.buttons == 0 { finish() }
}

fn lift(event: browser.PointerEvent) {
  if event.pointer_id != @press.id or not @press.is_down() { return }
  @press.ended = event.time_stamp
  note_place(event)
  if @press.is_mouse or @press.gesture == :click { finish_after(time_for_click) } else { finish() }
}

action finish_after(delay: Duration) {
  restart if running

  await sleep(delay)
  finish()
}

pub fn finish() { @is_under_way = false }

fn cancel(event: browser.PointerEvent) {
  if event.pointer_id != @press.id { return }
  @press = Press { ..@press, gesture: :scroll, ended: event.time_stamp }
  finish()
  glide()
}

fn note_place(event: browser.PointerEvent) {
  (across, down) = (event.client_x - @press.x, event.client_y - @press.y)
  if @press.is_mouse {
    @press.gesture = @press.gesture.after_mouse(across, down)
    return
  }

  if @press.gesture == :unknown and (glide.running or @press.began < @came_to_rest) {
    @press.gesture = :scroll
  }

  @press.gesture = @press.gesture.after_finger(across, down, not @press.is_down())
  if @press.gesture == :scroll { glide() }
}

// A toast hands the focus back to the field that had it. That has to be over before the browser
// gives the focus to what's pressed, or it would be taken from there.
fn leave_toast() {
  if @press.is_on_message { return }
  document.query_selector(".toasts :focus")?.as<HTMLElement>()?.blur()
}
