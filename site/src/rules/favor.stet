// Many covers are equally small. This moves a cover's picks, without adding any, until as many as
// possible are on favored places. None of it is proved, so its caller checks the answer.
//
// It's the Hungarian method, on the gaps between places. A gap's level is the number of picks
// before it, so a demand says that one gap has to be so much higher than another. Raising the gap
// that ends a run of favored places gains a favored pick, and raising the one that starts a run
// loses one. So each end is raised, with all that it drags along, until it would drag a start that
// no other end has paid for. Once every end is paired with such a start, nothing is left to gain.
import random
import ./cover { Demand }

// Miles of one repeating pattern would take seconds, so the work stops after this many gaps have
// been searched. The picks are a cover of the same size wherever it stops.
const most_steps = 1_000_000

// The gap `to` has to stay at least `rise` above the gap that has this link.
data Link { to: Size, rise: Int }

data Gap { level: Int, gain: Int, links: List<Link> = [], partner: Size? = none }

// `dragged_by` has each gap that was reached, with the end whose links led to it.
data Search { dragged_by: Map<Size, Size>, free_start: Size? }

pub fn shift_picks(picks: [Bool], open: [Bool], favored: [Bool], demands: [Demand]) -> List<Bool> {
  var gaps = gaps_of(picks, open, favored, demands)

  // In a scattered order there's usually a free start nearby. In walking order, every search may
  // have to go back over the whole track for one.
  var order = List.filled_by(gaps.size, at => at), rng = random.new(1)
  rng.shuffle(edit order)
  var steps_left = most_steps
  for at in order {
    if gaps[at].gain > 0 { raise_until_paired(edit gaps, at, edit steps_left) }
  }

  List.filled_by(picks.size, at => gaps[at + 1].level > gaps[at].level)
}

fn gaps_of(picks: [Bool], open: [Bool], favored: [Bool], demands: [Demand]) -> List<Gap> {
  var gaps: List<Gap> = [Gap { level: 0, gain: 0 }]
  for at, is_picked in picks {
    worth = Int(favored[at] and open[at])
    gaps[at].gain -= worth
    gaps.push(Gap { level: gaps[at].level + Int(is_picked), gain: worth })

    // A place has no pick or one, and none if it isn't open.
    gaps[at].links.push(Link { to: at + 1, rise: 0 })
    gaps[at + 1].links.push(Link { to: at, rise: -Int(open[at]) })
  }

  for demand in demands {
    gaps[demand.from].links.push(Link { to: demand.to, rise: demand.picks })
  }

  // The total may not grow.
  edit last = gaps[picks.size]
  last.links.push(Link { to: 0, rise: -last.level })
  gaps
}

fn raise_until_paired(edit gaps: List<Gap>, end: Size, edit steps_left: Int) {
  while steps_left > 0 {
    search = search_from(gaps, end)
    steps_left -= search.dragged_by.size
    if search.free_start is some(start) { return pair_up(edit gaps, search.dragged_by, start) }
    for at, _ in search.dragged_by { gaps[at].level += 1 }
  }
}

// Follows the links that have no slack, and goes from a start that's paired to its end.
fn search_from(gaps: [Gap], first_end: Size) -> Search {
  var dragged_by = Map<Size, Size>(), waiting = Deque<(Size, Size)>()
  waiting.push_back((first_end, first_end))
  while waiting.pop_front() is some((at, end)) {
    if dragged_by.has(at) { continue }
    dragged_by[at] = end
    gap = gaps[at]
    if gap.gain < 0 {
      partner = gap.partner else return Search { dragged_by, free_start: at }
      waiting.push_back((partner, partner))
    }

    for link in gap.links {
      if gaps[link.to].level == gap.level + link.rise { waiting.push_back((link.to, end)) }
    }
  }

  Search { dragged_by, free_start: none }
}

// Each end on the way to the free start takes a new partner, and passes its old one back.
fn pair_up(edit gaps: List<Gap>, dragged_by: Map<Size, Size>, free_start: Size) {
  var unpaired: Size? = free_start
  while unpaired is some(start) {
    end = dragged_by.get(start) else panic("the search came through this start")
    gaps[start].partner = end
    unpaired = replace(edit gaps[end].partner, start)
  }
}
