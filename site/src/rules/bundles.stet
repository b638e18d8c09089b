// Where to drop bundles of new ties. Places and distances are counted in ties.

pub type BundleSize = Int where 1 <= it <= 200, "Enter a whole number from 1 to 200."

// One bundle is dropped beside the tie `at`, and supplies the replacements for `serves`.
pub data Drop { at: Size, serves: List<Size> }

pub fn Drop.first(self) -> Size { @serves[0] }

pub fn Drop.last(self) -> Size { @serves[@serves.size - 1] }

pub spec fn is_ascending(list: [Size]) -> Bool {
  every later in 0..list.size {
    every earlier in 0..later { list[earlier] < list[later] }
  }
}

pub spec fn supplies(drops: [Drop], list: [Size], bundle_size: Int, carry: Int) -> Bool {
  // Each tie on the list comes from exactly one bundle.
  drops.flat_map(drop => drop.serves) == list
    and every drop in drops { is_workable(drop, bundle_size, carry) }
}

pub spec fn is_workable(drop: Drop, bundle_size: Int, carry: Int) -> Bool {
  1 <= drop.serves.size <= bundle_size and is_in_reach(drop, carry) and is_among_its_ties(drop)
}

// The crew is done with one bundle's ties before it comes to the next one's.
pub spec fn is_in_order(drops: [Drop]) -> Bool {
  (every drop in drops { drop.serves.size > 0 and is_ascending(drop.serves) })
    and every index in 1..drops.size { drops[index - 1].last() < drops[index].first() }
}

pub proof fn order_is_the_lists(drops: [Drop]) {
  require every drop in drops { drop.serves.size > 0 }

  spec list = drops.flat_map(drop => drop.serves)
  claim is_in_order(drops) == is_ascending(list)
  claim if drops.size > 0 {
    list.size > 0 and list[list.size - 1] == drops[drops.size - 1].last()
  }

  if drops.size > 0 { order_is_the_lists(drops[..drops.size - 1]) }
}

spec fn is_among_its_ties(drop: Drop) -> Bool {
  drop.serves.size > 0 and drop.serves[0] <= drop.at <= drop.serves[drop.serves.size - 1]
}

spec fn is_in_reach(drop: Drop, carry: Int) -> Bool {
  every tie in drop.serves { drop.at - carry <= tie <= drop.at + carry }
}

// The cuts that `best_cuts` finds aren't proved, so a bundle only follows it while it can hold and
// reach the ties.
pub fn place_drops(list: [Size], bundle_size: BundleSize, carry: Size) -> List<Drop> {
  proved require is_ascending(list)
  claim supplies(result, list, bundle_size, carry)

  // The crew never runs out of ties.
  claim result.size * bundle_size >= list.size

  cuts = best_cuts(list, bundle_size, carry)
  var drops = List<Drop>(), from: Size = 0
  while from < list.size {
    invariant from <= list.size and supplies(drops, list[..from], bundle_size, carry)

    var to = from + 1
    while to < min(cuts[from].to, list.size) and fits(list[from..to + 1], bundle_size, carry) {
      invariant from < to <= list.size and fits(list[from..to], bundle_size, carry)

      to += 1
    }

    drops.push(Drop { at: drop_point(list[from..to], carry), serves: list[from..to] })
    from = to
  }

  drops
}

fn fits(group: [Size], bundle_size: BundleSize, carry: Size) -> Bool {
  1 <= group.size <= bundle_size and Int(group[group.size - 1]) - group[0] <= 2 * carry
}

// The middle tie makes for the least carrying in all, so the bundle goes as near to it as it can.
fn drop_point(group: [Size], carry: Size) -> Size {
  require group.size > 0

  middle = group[(group.size - 1) / 2]
  min(max(middle, group[group.size - 1] - carry), group[0] + carry)
}

// The best way to serve the rest of a list: where its first bundle stops, and what it takes in all.
data Cut { to: Size, bundles: Int, carrying: Int }

// For each place in the list, finds the cut that takes the fewest bundles, and then the least
// carrying. Just filling each bundle in turn would have the crew haul ties toward a fuller one.
fn best_cuts(list: [Size], bundle_size: BundleSize, carry: Size) -> List<Cut> {
  claim result.size == list.size + 1

  var totals: List<Int> = [0]
  for index, at in list { totals.push(totals[index] + at) }

  var cuts = List.filled(list.size + 1, Cut { to: list.size, bundles: 0, carrying: 0 })
  for from in reverse 0..list.size {
    for to in from + 1..=list.size {
      group = list[from..to]
      if not fits(group, bundle_size, carry) { break }
      bundles = cuts[to].bundles + 1
      carrying = cuts[to].carrying + total_carry(group, totals[from..to + 1], carry)
      if to == from + 1 or (bundles, carrying) < (cuts[from].bundles, cuts[from].carrying) {
        cuts[from] = Cut { to, bundles, carrying }
      }
    }
  }

  cuts
}

// `totals` has the running sum of the places before each tie of the group, and after its last.
fn total_carry(group: [Size], totals: [Int], carry: Size) -> Int {
  at = Int(drop_point(group, carry))
  behind = group.partition_point(tie => tie < at)
  backward = behind * at - (totals[behind] - totals[0])
  forward = totals[group.size] - totals[behind] - (group.size - behind) * at
  backward + forward
}

pub fn Drop.longest_carry(self) -> Int {
  claim every tie in @serves { @at - result <= tie <= @at + result }
  claim @serves.is_empty() or any tie in @serves { (tie - @at).abs() == result }

  @serves.map(tie => (Int(tie) - @at).abs()).max() else 0
}
