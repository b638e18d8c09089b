// The whole track, wrapped into rows that fit the window.
import browser
import ../desk
import ../pointer/press
import ../rules/brushes { Stroke }
import ../rules/rows { RowLength }
import ../screen
import ./track_row { TrackRow }

// This is in pixels, and matches track_row.css.
const row_pitch = 108

pub view Strip() {
  task keep_place {
    restart on screen.jumps, screen.row_length

    Window.scroll_to_row("strip", "{screen.first_in_view / screen.row_length}", 0.0)
  }

  fn note_scroll(top: F64) {
    row = (top.to_int_clamped(0, 1 << 30) + row_pitch / 2) / row_pitch
    screen.note_scroll(row * screen.row_length)
  }

  <div
    id="strip"
    tabindex="0"
    role="application"
    aria-label="The track. Press ? for its keys."
    on.scroll={note_scroll(event.top)}
  >
    <Rows row_length={screen.row_length}/>
  </div>
}

// The pointer is heard here and not on the ties, which come and go as the strip scrolls.
view Rows(row_length: RowLength) {
  // This is the pointer that's drawing the stroke, so that a second finger can't disturb it.
  var painter: Int? = none

  // This is the tie that was pressed, until it's known whether that was meant for it.
  var pressed: Size? = none

  fn note_press(event: PointerEvent) {
    if event.button != 0 or not press.is_held_by(event.id) { return }
    @painter = event.id
    @pressed = Size.of(tie_under(event, row_length))
  }

  fn begin() {
    if not press.is_aimed() { return }
    at = @pressed.take() else return
    if at >= desk.survey.ties.size { return }
    desk.put_cursor(at)
    brush = screen.brush else return

    // Paint records what was found, and wouldn't show on a tie that's drawn as new.
    screen.show_after(false)
    desk.begin_stroke(Stroke { brush, began: at, ended: at })
  }

  fn drag(event: PointerEvent) {
    if event.id != @painter { return }
    begin()
    if desk.stroke is none or not press.is_dragged() { return }
    desk.put_cursor(tie_under(event, row_length))
    desk.extend_stroke(desk.cursor)
  }

  fn release(event: PointerEvent) {
    if event.id != @painter { return }
    drag(event)
    (@painter, @pressed) = (none, none)
    if not press.is_aimed() { return }
    desk.finish_stroke()

    // A sliding finger doesn't move the focus, and a typed limit counts once its field is left.
    if document.get_element_by_id("strip")?.as<HTMLElement>() is some(strip) {
      strip.focus(prevent_scroll: true)
    }
  }

  <div
    class="rows"
    style.--columns={row_length}
    on.pointerdown={note_press(event)}
    on.mousedown={begin()}
    on.pointermove={drag(event)}
    on.pointerup={release(event)}
    on.pointercancel={
      (@painter, @pressed) = (none, none)
      desk.cancel_stroke()
    }
  >
    for row in 0..desk.survey.ties.size.ceil_div(row_length) row_height 108 {
      <TrackRow start={row * row_length} length={row_length}/>
    }
  </div>
}

// The answer may be past the end of the track.
fn tie_under(event: PointerEvent, row_length: RowLength) -> Int {
  row = event.y.to_int_clamped(0, 1 << 30) / row_pitch
  column = (event.x / event.width * F64(row_length)).floor().to_int_clamped(0, row_length - 1)
  row * row_length + column
}
