// Spots the second half of a double click or tap that lands on track which the first half didn't
// find there, as when the first closed a dialog or followed a link.
import browser

// A finger that comes down this soon and this near after a tap, in milliseconds and pixels, is the
// second half of a double tap.
const double_tap_time = 500.0
const double_tap_reach = 40.0

// Where a press began, and when it was lifted.
pub data Tap { x: F64, y: F64, lifted_at: F64 }

// This is none unless the latest press has lifted, without scrolling.
var last_tap: Tap? = none

// Whether the latest press is the second or a later one of a quick run.
var is_repeat = false

// Where the top of the track was at the latest press, or none if that press was anywhere else.
var track_top: F64? = none

// While the latest press is a repeat, this is what `track_top` was at the first press of its run.
var first_track_top: F64? = none

pub fn is_stray() -> Bool { @is_repeat and @track_top != @first_track_top }

pub fn note_press(event: browser.PointerEvent, is_mouse: Bool) {
  // If the press before wasn't a repeat, it's the first of any run that this one is part of.
  if not @is_repeat { @first_track_top = @track_top }
  @track_top = event.target_element?.closest(".rows")?.get_bounding_client_rect().top
  @is_repeat = not is_mouse and @last_tap is some(tap) and tap.is_repeated_by(event)
  @last_tap = none
}

// The browser counts a mouse's clicks itself, at the pace that the device is set to.
pub fn note_click_count(count: Int) { @is_repeat = count > 1 }

pub fn note_tap(tap: Tap) { @last_tap = tap }

fn Tap.is_repeated_by(self, event: browser.PointerEvent) -> Bool {
  event.time_stamp - @lifted_at <= double_tap_time
    and max((event.client_x - @x).abs(), (event.client_y - @y).abs()) <= double_tap_reach
}
