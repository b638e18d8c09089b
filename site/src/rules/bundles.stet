// Where to drop bundles of new ties. Places and distances are counted in ties.
import ./numbers { Between }
import ./track { Tie }

pub type BundleSize = Between<1, 200>

// One bundle is dropped beside the tie `at`, and supplies the replacements for `serves`.
pub data Drop { at: Size, serves: List<Size> }

pub fn Drop.first(self) -> Size { @serves[0] }

pub fn Drop.last(self) -> Size { @serves[@serves.size - 1] }

pub spec fn is_ascending(list: [Size]) -> Bool {
  every later in 0..list.size {
    every earlier in 0..later { list[earlier] < list[later] }
  }
}

pub spec fn supplies(drops: [Drop], list: [Size], bundle_size: Int, carry: Int) -> Bool {
  // Each tie on the list comes from exactly one bundle.
  drops.flat_map(drop => drop.serves) == list
    and every drop in drops { is_workable(drop, bundle_size, carry) }
}

pub spec fn is_workable(drop: Drop, bundle_size: Int, carry: Int) -> Bool {
  1 <= drop.serves.size <= bundle_size and is_in_reach(drop, carry) and is_among_its_ties(drop)
}

// The crew is done with one bundle's ties before it comes to the next one's.
pub spec fn is_in_order(drops: [Drop]) -> Bool {
  (every drop in drops { drop.serves.size > 0 and is_ascending(drop.serves) })
    and every index in 1..drops.size { drops[index - 1].last() < drops[index].first() }
}

pub proof fn order_is_the_lists(drops: [Drop]) {
  require every drop in drops { drop.serves.size > 0 }

  spec list = drops.flat_map(drop => drop.serves)
  claim is_in_order(drops) == is_ascending(list)
  claim if drops.size > 0 {
    list.size > 0 and list[list.size - 1] == drops[drops.size - 1].last()
  }

  if drops.size > 0 { order_is_the_lists(drops[..drops.size - 1]) }
}

spec fn is_among_its_ties(drop: Drop) -> Bool {
  drop.serves.size > 0 and drop.serves[0] <= drop.at <= drop.serves[drop.serves.size - 1]
}

spec fn is_in_reach(drop: Drop, carry: Int) -> Bool {
  every tie in drop.serves { drop.at - carry <= tie <= drop.at + carry }
}

pub spec fn is_unlocked(ties: [Tie], at: Int) -> Bool {
  0 <= at < ties.size and not ties[at].is_locked
}

pub spec fn is_best_placed(drop: Drop, ties: [Tie], carry: Int) -> Bool {
  every rival in 0..ties.size { is_no_better(rival, drop, ties, carry) }
}

// Another tie that the bundle could go at means more carrying, or as much and a higher number.
spec fn is_no_better(rival: Int, drop: Drop, ties: [Tie], carry: Int) -> Bool {
  if is_unlocked(ties, rival) and every tie in drop.serves { (tie - rival).abs() <= carry } {
    (own, other) = (carrying_from(drop.at, drop.serves), carrying_from(rival, drop.serves))
    own < other or (own == other and drop.at <= rival)
  }
}

spec fn carrying_from(at: Int, group: [Size]) -> Int { group.sum(tie => (tie - at).abs()) }

// The carrying falls at each step up to the middle tie, and never falls after it.
proof fn is_least_at_the_middle(group: [Size], low: Int, high: Int) {
  require group.size > 0 and is_ascending(group) and low < high

  spec middle = group[(group.size - 1) / 2]
  claim if high <= middle { carrying_from(high, group) < carrying_from(low, group) }
  claim if middle <= low { carrying_from(low, group) <= carrying_from(high, group) }

  if group.size > 2 { is_least_at_the_middle(group[1..group.size - 1], low, high) }
}

// The cuts that `best_cuts` finds aren't proved, so a bundle only follows it while it can hold and
// reach the ties.
pub fn place_drops(list: [Size], ties: [Tie], bundle_size: BundleSize, carry: Size) -> List<Drop> {
  proved require is_ascending(list) and every at in list { is_unlocked(ties, at) }
  claim supplies(result, list, bundle_size, carry)
  claim every drop in result { is_unlocked(ties, drop.at) }
  claim every drop in result { is_best_placed(drop, ties, carry) }

  // The crew never runs out of ties.
  claim result.size * bundle_size >= list.size

  reaches = reaches_of(list, ties, carry)
  cuts = best_cuts(reaches, bundle_size)
  var drops = List<Drop>(), from: Size = 0
  while from < list.size {
    invariant from <= list.size and supplies(drops, list[..from], bundle_size, carry)
    invariant every drop in drops {
      is_unlocked(ties, drop.at) and is_best_placed(drop, ties, carry)
    }

    var to = from + 1
    while to < min(cuts[from].to, list.size) and fits(reaches[from..to + 1], bundle_size) {
      invariant from < to <= list.size and fits(reaches[from..to], bundle_size)

      to += 1
    }

    drop = Drop { at: drop_point(reaches[from..to]), serves: list[from..to] }
    proof no_tie_is_better(drop, reaches[from..to], ties, carry)
    drops.push(drop)
    from = to
  }

  drops
}

// A tie on the list, with the lowest and the highest tie that its bundle could be dropped at.
data Reach { at: Size, lowest: Size, highest: Size }

fn reaches_of(list: [Size], ties: [Tie], carry: Size) -> List<Reach> {
  proved require every at in list { is_unlocked(ties, at) }
  claim result.size == list.size
  claim every index, reach in result {
    reach.at == list[index] and is_true_reach(reach, ties, carry)
  }

  claim never panics

  unlocked = unlocked_places(ties)
  list.map(at => reach_of(at, unlocked, carry))
}

// A listed tie isn't locked, so it always has somewhere for its bundle.
fn reach_of(at: Size, unlocked: [Size], carry: Size) -> Reach {
  proved require is_ascending(unlocked) and unlocked.has(at)
  claim result.at == at and unlocked.has(result.lowest) and unlocked.has(result.highest)
  claim at - carry <= result.lowest and result.highest <= at + carry
  claim every place in unlocked {
    if (place - at).abs() <= carry { result.lowest <= place <= result.highest }
  }

  claim never panics

  from = unlocked.partition_point(place => place < at - carry)
  to = unlocked.partition_point(place => place <= at + carry)
  Reach { at, lowest: unlocked[from], highest: unlocked[to - 1] }
}

fn unlocked_places(ties: [Tie]) -> List<Size> {
  claim is_ascending(result) and every at in result { is_unlocked(ties, at) }
  claim every at in 0..ties.size {
    if is_unlocked(ties, at) { result.has(at) }
  }

  var places = List<Size>()
  for at, tie in ties {
    if not tie.is_locked { places.push(at) }
  }

  places
}

spec fn is_true_reach(reach: Reach, ties: [Tie], carry: Int) -> Bool {
  is_unlocked(ties, reach.lowest)
    and is_unlocked(ties, reach.highest)
    and reach.at - carry <= reach.lowest <= reach.at <= reach.highest <= reach.at + carry
    and every place in 0..ties.size {
      if is_unlocked(ties, place) and (place - reach.at).abs() <= carry {
        reach.lowest <= place <= reach.highest
      }
    }
}

fn fits(group: [Reach], bundle_size: BundleSize) -> Bool {
  1 <= group.size <= bundle_size and group[group.size - 1].lowest <= group[0].highest
}

// The middle tie makes for the least carrying in all, so the bundle goes as near to it as it can.
// It lands on a listed tie or at the end of a reach, and neither is locked.
fn drop_point(group: [Reach]) -> Size {
  require group.size > 0

  middle = group[(group.size - 1) / 2].at
  min(max(middle, group[group.size - 1].lowest), group[0].highest)
}

proof fn no_tie_is_better(drop: Drop, group: [Reach], ties: [Tie], carry: Size) {
  require is_ascending(drop.serves) and group.size == drop.serves.size
  require every index, reach in group {
    reach.at == drop.serves[index] and is_true_reach(reach, ties, carry)
  }

  require group.size > 0 and drop.at == drop_point(group)
  claim is_best_placed(drop, ties, carry)

  prove every rival in 0..ties.size { is_no_better(rival, drop, ties, carry) } by {
    if rival != drop.at {
      is_least_at_the_middle(drop.serves, min(rival, drop.at), max(rival, drop.at))
    }
  }
}

// The best way to serve the rest of a list: where its first bundle stops, and what it takes in all.
data Cut { to: Size, bundles: Int, carrying: Int }

// For each place in the list, finds the cut that takes the fewest bundles, and then the least
// carrying. Just filling each bundle in turn would have the crew haul ties toward a fuller one.
fn best_cuts(list: [Reach], bundle_size: BundleSize) -> List<Cut> {
  claim result.size == list.size + 1

  var totals: List<Int> = [0]
  for index, tie in list { totals.push(totals[index] + tie.at) }

  var cuts = List.filled(list.size + 1, Cut { to: list.size, bundles: 0, carrying: 0 })
  for from in reverse 0..list.size {
    for to in from + 1..=list.size {
      group = list[from..to]
      if not fits(group, bundle_size) { break }
      bundles = cuts[to].bundles + 1
      carrying = cuts[to].carrying + total_carry(group, totals[from..to + 1])
      if to == from + 1 or (bundles, carrying) < (cuts[from].bundles, cuts[from].carrying) {
        cuts[from] = Cut { to, bundles, carrying }
      }
    }
  }

  cuts
}

// `totals` has the running sum of the places before each tie of the group, and after its last.
fn total_carry(group: [Reach], totals: [Int]) -> Int {
  at = Int(drop_point(group))
  behind = group.partition_point(tie => tie.at < at)
  backward = behind * at - (totals[behind] - totals[0])
  forward = totals[group.size] - totals[behind] - (group.size - behind) * at
  backward + forward
}

pub fn Drop.longest_carry(self) -> Int {
  claim every tie in @serves { @at - result <= tie <= @at + result }
  claim @serves.is_empty() or any tie in @serves { (tie - @at).abs() == result }

  @serves.map(tie => (Int(tie) - @at).abs()).max() else 0
}
