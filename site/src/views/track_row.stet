// One row of the track, seen from above.
import icons { Icon }
import ../cursor
import ../desk
import ../rules/bundles { Drop }
import ../rules/findings { Finding }
import ../rules/rows { Piece, RowLength, piece_of, room_for }
import ../rules/track { Tie }
import ../screen

const ties_per_number = 10

// These are in columns, at their narrowest. A bundle's flag reaches so far to each side of its tie.
const curve_name_width = 4
const flag_reach = 2

// The narrowest column has room for this many digits of a tie's number.
const digits_per_column = 2

pub view TrackRow(start: Size, length: RowLength) {
  live end = min(start + length, desk.survey.ties.size)
  live numbered = numbered_ties(start, @end)
  live labeled = labeled_columns(start, @end, @numbered, desk.report.drops)

  <div class="track-row">
    <div class="ballast" style.--from="0" style.--to={@end - start}></div>
    for (from, to) in desk.curves key from {
      piece = piece_of(from, to, start, length) else continue
      room = room_for(curve_name_width, piece, @labeled)
      <Band piece={piece} class="curve"></Band>
      <div class="curve-name" style.--from={room.0} style.--to={room.1}><span>"Curve"</span></div>
    }
    <div class="ties">
      for at in start..@end {
        <Crosstie
          number={at + 1}
          tie={desk.survey.ties[at]}
          is_entered={at < desk.survey.entered()}
          is_picked={desk.report.picks[at]}
          is_extra={desk.report.is_extra(at)}
        />
      }
    </div>
    <div class="rails" style.--from="0" style.--to={@end - start}></div>
    for at in @numbered {
      <span class="tie-number" style.--from={at - start}>"{at + 1}"</span>
    }
    for index, finding in screen.highlights key index {
      piece = piece_of(finding.from, finding.to, start, length) else continue
      <Highlight finding={finding} piece={piece}/>
    }
    for index, finding in desk.report.unmet key index {
      piece = piece_of(finding.from, finding.to, start, length) else continue
      <Band piece={piece} class="stuck"><span>"Can't be met"</span></Band>
    }
    if start <= cursor.at < @end {
      <div class="cursor" style.--from={cursor.at - start} style.--to={cursor.at - start + 1}></div>
    }
    for index, drop in desk.report.drops key index {
      if not (start <= drop.at < @end) { continue }
      <span class="drop" style.--from={drop.at - start}>
        <Icon name={icons.layers}/>"{index + 1}"
      </span>
    }
  </div>
}

fn numbered_ties(start: Int, end: Int) -> List<Int> {
  var places = List<Int>()
  for at in start..end by ties_per_number { places.push(at) }
  places
}

// The ranges of a row's columns that have a tie's number or a bundle's flag above them.
fn labeled_columns(start: Int, end: Int, numbered: [Int], drops: [Drop]) -> List<(Int, Int)> {
  var ranges = List<(Int, Int)>()
  for at in numbered {
    // One more column is for the tick before the number, and any odd digit.
    width = "{at + 1}".size / digits_per_column + 1
    ranges.push((at - start, at - start + width))
  }

  for drop in drops {
    column = drop.at - start
    if start <= drop.at < end { ranges.push((column - flag_reach, column + flag_reach + 1)) }
  }

  ranges
}

view Crosstie(number: Int, tie: Tie, is_entered: Bool, is_picked: Bool, is_extra: Bool) {
  live is_new = is_picked and screen.shows_after

  <div
    class="tie {if @is_new { "new" } else { tie.condition.name }}"
    class.not-entered={not is_entered}
    class.joint={tie.has_joint}
    class.locked={tie.is_locked}
    class.picked={is_picked and not @is_new}
    class.pinned={tie.is_pinned and not @is_new}
    class.extra={is_extra and not @is_new}
    data-tie={number}
  ></div>
}

view Highlight(finding: Finding, piece: Piece) {
  <Band piece={piece} class="breach of-{finding.rule.name}">
    if finding.rule == :stretch { <span>{finding.problem()}</span> }
  </Band>
}

view Band(piece: Piece, children: view(), ...div) {
  <div
    class="band"
    class.began-earlier={piece.began_earlier}
    class.goes-on={piece.goes_on}
    style.--from={piece.from}
    style.--to={piece.to}
    ...
  >
    children()
  </div>
}
