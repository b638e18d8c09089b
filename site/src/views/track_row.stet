// One row of the track, seen from above.
import icons { Icon }
import ../desk
import ../rules/findings { Finding }
import ../rules/rows { Piece, RowLength, piece_of }
import ../rules/track { Tie }
import ../screen

pub view TrackRow(start: Size, length: RowLength) {
  live end = min(start + length, desk.survey.ties.size)

  <div class="track-row">
    <div class="ballast" style.--from="0" style.--to={@end - start}></div>
    for (from, to) in desk.curves key from {
      piece = piece_of(from, to, start, length) else continue
      <Band piece={piece} class="curve"><span>"Curve"</span></Band>
    }
    <div class="ties">
      for at in start..@end {
        <Crosstie
          number={at + 1}
          tie={desk.survey.ties[at]}
          is_entered={at < desk.survey.entered()}
          is_picked={desk.report.picks[at]}
          is_extra={desk.report.is_extra(at)}
        />
      }
    </div>
    <div class="rails" style.--from="0" style.--to={@end - start}></div>
    for at in start..@end by 10 {
      <span class="tie-number" style.--from={at - start}>"{at + 1}"</span>
    }
    for index, finding in screen.highlights key index {
      piece = piece_of(finding.from, finding.to, start, length) else continue
      <Highlight finding={finding} piece={piece}/>
    }
    for index, finding in desk.report.unmet key index {
      piece = piece_of(finding.from, finding.to, start, length) else continue
      <Band piece={piece} class="stuck"><span>"Can't be met"</span></Band>
    }
    if start <= desk.cursor < @end {
      <div
        class="cursor"
        style.--from={desk.cursor - start}
        style.--to={desk.cursor - start + 1}
      ></div>
    }
    for index, drop in desk.report.drops key index {
      if not (start <= drop.at < @end) { continue }
      <span class="drop" style.--from={drop.at - start}>
        <Icon name={icons.layers}/>"{index + 1}"
      </span>
    }
  </div>
}

view Crosstie(number: Int, tie: Tie, is_entered: Bool, is_picked: Bool, is_extra: Bool) {
  live is_new = is_picked and screen.shows_after

  <div
    class="tie {if @is_new { "new" } else { tie.condition.name }}"
    class.not-entered={not is_entered}
    class.joint={tie.has_joint}
    class.locked={tie.is_locked}
    class.picked={is_picked and not @is_new}
    class.pinned={tie.is_pinned and not @is_new}
    class.extra={is_extra and not @is_new}
    data-tie={number}
  ></div>
}

view Highlight(finding: Finding, piece: Piece) {
  <Band piece={piece} class="breach of-{finding.rule.name}">
    if finding.rule == :stretch { <span>{finding.problem()}</span> }
  </Band>
}

view Band(piece: Piece, children: view(), ...div) {
  <div
    class="band"
    class.began-earlier={piece.began_earlier}
    class.goes-on={piece.goes_on}
    style.--from={piece.from}
    style.--to={piece.to}
    ...
  >
    children()
  </div>
}
