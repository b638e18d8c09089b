// The whole track, wrapped into rows that fit the window.
import ../desk
import ../rules/rows { RowLength }
import ./track_row { TrackRow }

table row_length_for(window_width: Int) -> RowLength {
  0..=559     => 20
  560..=1199  => 40
  1200..=1699 => 50
  else        => 80
}

pub view Strip() {
  var row_length = row_length_for(Window.size().0)

  task follow_window {
    loop {
      await Window.wait_for(["resize"])
      @row_length = row_length_for(Window.size().0)
    }
  }

  <div id="strip">
    <div class="rows" style.--columns={@row_length}>
      for row in 0..desk.survey.ties.size.ceil_div(@row_length) row_height 108 {
        <TrackRow start={row * @row_length} length={@row_length}/>
      }
    </div>
  </div>
}
