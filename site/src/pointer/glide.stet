// Tells when a glide is over: the scrolling that goes on after a flick or a turn of the wheel.

// A glide is over once nothing has scrolled for this long.
const time_to_rest = 150ms

// When the last glide ended, on the clock that events are stamped by.
var came_to_rest = 0.0

// Begins a glide, or keeps one going.
pub fn prolong() { wait_for_rest() }

// A jump to a tie scrolls too, but it's over at once, and isn't a glide.
pub fn note_scroll(follows_flick: Bool) {
  if wait_for_rest.running or follows_flick { prolong() }
}

// Whether anything has been gliding since an event's time stamp.
pub fn has_moved_since(time: F64) -> Bool { wait_for_rest.running or time < @came_to_rest }

// A busy page hears of a scroll late, but no later than its next frames.
action wait_for_rest() {
  restart if running

  await sleep(time_to_rest)
  _ = await Window.next_frame()
  @came_to_rest = await Window.next_frame()
}
