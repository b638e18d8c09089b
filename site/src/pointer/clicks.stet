// Says when a press is over. That isn't when it lifts, but once its click has been handled, which
// for a tap is some time later.
import browser

// This is how long a press waits for the browser's click, which doesn't always come.
const time_for_click = 300ms

// The number of the press that's under way, or none once it's over.
pub var under_way: Int? = none

// The first of these is heard after the click's handlers, unless one stops it, as a menu's does.
task hear_clicks {
  window.on_click(_ => end_press())
  window.on_click(_ => end_press_after(0s), capture: true)
  await until false
}

pub fn begin_press(number: Int) {
  end_press_after.stop()
  @under_way = number
}

pub fn wait_for_click() { end_press_after(time_for_click) }

pub fn end_press() { @under_way = none }

action end_press_after(delay: Duration) {
  restart if running

  await sleep(delay)
  end_press()
}
