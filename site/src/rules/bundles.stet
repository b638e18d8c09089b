// Where to drop bundles of new ties. Places and distances are counted in ties.

pub type BundleSize = Int where 1 <= it <= 200, "Enter a whole number from 1 to 200."

// One bundle is dropped beside the tie `at`, and supplies the replacements for `serves`.
pub data Drop { at: Size, serves: List<Size> }

pub spec fn is_ascending(list: [Size]) -> Bool {
  every later in 0..list.size {
    every earlier in 0..later { list[earlier] < list[later] }
  }
}

pub spec fn supplies(drops: [Drop], list: [Size], bundle_size: Int, carry: Int) -> Bool {
  // Each tie on the list comes from exactly one bundle.
  drops.flat_map(drop => drop.serves) == list and every drop in drops {
    1 <= drop.serves.size <= bundle_size and is_in_reach(drop, carry)
  }
}

spec fn is_in_reach(drop: Drop, carry: Int) -> Bool {
  every tie in drop.serves { drop.at - carry <= tie <= drop.at + carry }
}

// Each bundle serves as many of the next ties as it can hold and reach.
pub fn place_drops(list: [Size], bundle_size: BundleSize, carry: Size) -> List<Drop> {
  proved require is_ascending(list)
  claim supplies(result, list, bundle_size, carry)

  // The crew never runs out of ties.
  claim result.size * bundle_size >= list.size

  var drops = List<Drop>(), from: Size = 0
  while from < list.size {
    invariant from <= list.size and supplies(drops, list[..from], bundle_size, carry)
    invariant drops.size * bundle_size >= from

    var to = from + 1
    while to < list.size and to - from < bundle_size and list[to] - list[from] <= 2 * carry {
      invariant from < to <= list.size and to - from <= bundle_size
      invariant list[to - 1] - list[from] <= 2 * carry

      to += 1
    }

    drops.push(drop_for(list[from..to], carry))
    from = to
  }

  drops
}

// The middle tie makes for the least carrying in all, so the bundle goes as near to it as it can.
fn drop_for(group: [Size], carry: Size) -> Drop {
  proved require group.size > 0 and is_ascending(group)
  proved require group[group.size - 1] - group[0] <= 2 * carry
  claim result.serves == group and is_in_reach(result, carry)
  claim group[0] <= result.at <= group[group.size - 1]

  middle = group[(group.size - 1) / 2]
  Drop { at: min(max(middle, group[group.size - 1] - carry), group[0] + carry), serves: group }
}

pub fn Drop.longest_carry(self) -> Int { @serves.map(tie => (Int(tie) - @at).abs()).max() else 0 }
