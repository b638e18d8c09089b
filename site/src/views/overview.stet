// The whole track at a glance: how bad its ties are, where it's in breach, and where bundles go.
import ../desk
import ../pointer/area { PressArea }
import ../rules/findings { Finding }
import ../rules/track { Tie }
import ../screen

const most_bars = 130

// About how much of the picture's width a bundle's flag takes.
const flag_percent = 2.5

pub view Overview(ties: [Tie], findings: [Finding]) {
  live size = ties.size

  fn go_to(event: PointerEvent) {
    screen.show_tie((event.x / event.width * F64(@size)).floor().to_int_clamped(0, @size - 1))
  }

  <div class="overview">
    <PressArea
      class="map"
      role="img"
      aria-label="The whole track. Click to go to a place on it."
      on.aim={go_to(value)}
    >
      // Across the picture, one unit is one tie.
      <svg viewBox="0 0 {@size} 130" preserveAspectRatio="none">
        for (from, to) in desk.curves key from {
          <rect class="bend" x={from} width={to - from} height="100"/>
        }
        if desk.survey.ties_to_enter > 0 { <Progress/> }
        <Bars track={ties}/>
        <Underlines findings={findings}/>
      </svg>
      <Flags size={@size}/>
      <span class="here" style.left="{percent(screen.first_in_view, @size)}%"></span>
    </PressArea>
  </div>
}

// Sound ties have no bar, so while any remain, both parts are shaded as their ties are on the
// track. The curves show above them.
view Progress() {
  live entered = desk.survey.entered()

  <rect class="entered" y="30" width={@entered} height="70"/>
  <rect class="not-entered" x={@entered} y="30" width={desk.survey.ties_to_enter} height="70"/>
}

// Each bar shows what share of its ties are failed, with the worn ones stacked on top.
view Bars(track: [Tie]) {
  live size = track.size
  live per_bar = @size.ceil_div(most_bars)

  for bar in 0..@size.ceil_div(@per_bar) {
    from = bar * @per_bar
    ties = track[from..min(from + @per_bar, @size)]
    unsound = 100 * ties.count(tie => tie.condition != :sound) / ties.size
    failed = 100 * ties.count(tie => tie.condition == :failed) / ties.size
    width = F64(ties.size) * 0.8
    <rect class="worn-bar" x={from} y={100 - unsound} width={width} height={unsound - failed}/>
    <rect class="failed-bar" x={from} y={100 - failed} width={width} height={failed}/>
  }
}

// Every second flag ducks under a neighbor that would hide its number.
view Flags(size: Size) {
  live places = desk.report.drops.map(drop => percent(drop.at, size))

  for index, place in @places key index {
    next = @places.get(index + 1) else 200.0
    is_crowded = index % 2 == 1 and min(place - @places[index - 1], next - place) < flag_percent
    <span class="flag" class.crowded={is_crowded} style.left="{place}%">"{index + 1}"</span>
  }
}

view Underlines(findings: [Finding]) {
  for index, finding in findings key index {
    <rect class="underline" x={finding.from} y="114" width={finding.to - finding.from} height="10"/>
  }
}

fn percent(at: Size, size: Size) -> F64 { min((F64(at) + 0.5) * 100.0 / F64(size), 100.0) }
