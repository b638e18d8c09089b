// The whole track, wrapped into rows that fit the window.
import browser
import ../cursor
import ../desk
import ../edits
import ../pointer/area { PressArea }
import ../pointer/press
import ../rules/brushes { Stroke }
import ../rules/rows { RowLength }
import ../screen
import ../stroke
import ./track_row { TrackRow }

// The height of a row, in pixels. The tie under the pointer is worked out from it.
const row_pitch = 108

pub view Strip() {
  task keep_place {
    restart on screen.jumps, screen.row_length

    Window.scroll_to_row("strip", "{screen.first_in_view / screen.row_length}", 0.0)
  }

  fn note_scroll(top: F64) {
    row = (top.to_int_clamped(0, 1 << 30) + row_pitch / 2) / row_pitch
    screen.note_scroll(row * screen.row_length)
  }

  <div
    id="strip"
    tabindex="0"
    role="application"
    aria-label="The track. Press ? for its keys."
    on.scroll={note_scroll(event.top)}
  >
    <Rows row_length={screen.row_length}/>
  </div>
}

// The pointer is heard here and not on the ties, which come and go as the strip scrolls.
view Rows(row_length: RowLength) {
  // This is the tie that was pressed, until it's known whether that was meant for it.
  var pressed: Size? = none

  fn begin(at: Size) {
    if at >= desk.survey.ties.size { return }
    cursor.put(at)
    brush = screen.brush else return

    // Paint records what was found, and wouldn't show on a tie that's drawn as new.
    screen.show_after(false)
    stroke.begin(Stroke { brush, began: at, ended: at })
  }

  fn paint_to(event: PointerEvent) {
    if @pressed.take() is some(at) { begin(at) }
    if stroke.in_progress is none or not press.is_dragged() { return }
    cursor.put(tie_under(event, row_length))
    stroke.extend(cursor.at)
  }

  fn finish() {
    edits.finish_stroke()

    // A sliding finger doesn't move the focus, and a typed limit counts once its field is left.
    if document.get_element_by_id("strip")?.as<HTMLElement>() is some(strip) {
      strip.focus(prevent_scroll: true)
    }
  }

  <PressArea
    class="rows"
    style.--columns={row_length}
    style.--row-pitch="{row_pitch}px"
    on.press={@pressed = Size.of(tie_under(value, row_length))}
    on.aim={paint_to(value)}
    on.lift={finish()}
    on.cancel={stroke.cancel()}
  >
    // Stet takes only a bare number here. It's `row_pitch`, as a guess for rows that aren't drawn.
    for row in 0..desk.survey.ties.size.ceil_div(row_length) row_height 108 {
      <TrackRow start={row * row_length} length={row_length}/>
    }
  </PressArea>
}

// The answer may be past the end of the track.
fn tie_under(event: PointerEvent, row_length: RowLength) -> Int {
  row = event.y.to_int_clamped(0, 1 << 30) / row_pitch
  column = (event.x / event.width * F64(row_length)).floor().to_int_clamped(0, row_length - 1)
  row * row_length + column
}
