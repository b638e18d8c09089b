// Keeps toasts and refusals from taking a click, or the focus, that's meant for the page.
import browser
import ./clicks

// Whether the latest press began on one of them.
var is_pressed = false

// A message that comes up during a press on the page itself has to let that press by.
pub live let_press_by = clicks.under_way is not none and not @is_pressed

pub fn note_press(event: browser.PointerEvent) {
  @is_pressed = event.target_element?.closest(".toasts, #notices") is not none
}

// A toast hands the focus back to the field that had it. That has to be over before the browser
// gives the focus to what's pressed, or it would be taken from there.
pub fn give_up_focus() {
  if @is_pressed { return }
  document.query_selector(".toasts :focus")?.as<HTMLElement>()?.blur()
}
