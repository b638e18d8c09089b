// A part of the page that's clicked or dragged on. It hears only presses that begin on it.
import ./press

// `on.press` comes as the pointer goes down, which is too soon to act, since a finger may be about
// to scroll. Once the press is known to be aimed here, `on.aim` comes for each place that it
// reaches, and `on.lift` follows the last.
pub view PressArea(
  children: view(),
  on.press: PointerEvent,
  on.aim: PointerEvent,
  on.lift,
  on.cancel,
  ...div,
) {
  // This is the pointer that's being followed, so that a second finger can't disturb it.
  var followed: Int? = none

  fn begin(event: PointerEvent) {
    if event.button != 0 or not press.is_held_by(event.id) { return }
    @followed = event.id
    on.press(event)
  }

  fn aim(event: PointerEvent) {
    if press.is_aimed() { on.aim(event) }
  }

  fn lift(event: PointerEvent) {
    @followed = none
    aim(event)
    if press.is_aimed() { on.lift() }
  }

  <div
    on.pointerdown={begin(event)}
    on.mousedown={if @followed is not none { aim(event) }}
    on.pointermove={if event.id == @followed { aim(event) }}
    on.pointerup={if event.id == @followed { lift(event) }}
    on.pointercancel={
      @followed = none
      on.cancel()
    }
    ...
  >
    children()
  </div>
}
