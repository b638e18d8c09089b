// Gives each bundle's spare ties to extras: failed ties that neither a limit nor a pin calls for.
import ./bundles { BundleSize, Drop, is_ascending, is_in_order, is_workable }
import ./track { Tie }

// `listed` has a Bool for each tie, which says whether one of the drops serves it already.
pub fn with_extras(
  drops: [Drop],
  ties: [Tie],
  listed: [Bool],
  bundle_size: BundleSize,
  carry: Size,
) -> List<Drop> {
  proved require is_in_order(drops)
  proved require every drop in drops { is_ready(drop, ties, listed, bundle_size, carry) }
  claim result.size == drops.size and is_in_order(result)
  claim every drop in result { is_workable(drop, bundle_size, carry) }
  claim every index in 0..drops.size { only_adds(result[index], drops[index], ties, listed) }

  // So the list keeps all of its ties, and gains only extras.
  spec before = drops.flat_map(drop => drop.serves)
  spec after = result.flat_map(drop => drop.serves)
  claim every at in before { after.has(at) }
  claim every at in after { before.has(at) or may_be_extra(ties, listed, at) }

  claim takes_the_best(result, drops, ties, listed, bundle_size, carry)
  claim never panics

  var filled = List<Drop>()
  for index, drop in drops {
    invariant filled.size == index and is_in_order(filled)
    invariant index == 0 or index == drops.size or filled[index - 1].last() < drops[index].first()
    invariant every at in drops[..index].flat_map(it => it.serves) {
      filled.flat_map(it => it.serves).has(at)
    }

    invariant every at in filled.flat_map(it => it.serves) {
      drops[..index].flat_map(it => it.serves).has(at) or may_be_extra(ties, listed, at)
    }

    invariant every done in filled { is_workable(done, bundle_size, carry) }
    invariant every done in 0..index { only_adds(filled[done], drops[done], ties, listed) }
    invariant every done in 0..index {
      (from, to) = (start_after(filled, done), end_before(drops, done, ties))
      passes_over_none(filled[done], ties, listed, from, to, bundle_size, carry)
    }

    from = if filled.last() is some(previous) { previous.last() + 1 } else { 0 }
    to = if drops.get(index + 1) is some(next) { next.first() } else { ties.size }
    filled.push(topped_up(drop, ties, listed, from, to, bundle_size, carry))
  }

  filled
}

fn topped_up(
  drop: Drop,
  ties: [Tie],
  listed: [Bool],
  from: Size,
  to: Size,
  bundle_size: BundleSize,
  carry: Size,
) -> Drop {
  proved require is_ready(drop, ties, listed, bundle_size, carry) and is_ascending(drop.serves)
  proved require from <= drop.first() and drop.last() < to <= ties.size
  claim is_workable(result, bundle_size, carry) and is_ascending(result.serves)
  claim from <= result.first() and result.last() < to
  claim only_adds(result, drop, ties, listed)
  claim passes_over_none(result, ties, listed, from, to, bundle_size, carry)
  claim never panics

  var extras = candidates(ties, listed, max(from, drop.at - carry), min(to, drop.at + carry + 1))
  extras.sort_by(
    at => (not ties[at].has_joint, not ties[at].is_curve, (Int(at) - drop.at).abs(), at)
  )
  extras.truncate(bundle_size - drop.serves.size)
  Drop { at: drop.at, serves: (drop.serves + extras).sorted() }
}

fn candidates(ties: [Tie], listed: [Bool], from: Size, to: Size) -> List<Size> {
  proved require to <= ties.size and listed.size == ties.size
  claim is_ascending(result)
  claim every at in result { from <= at < to and may_be_extra(ties, listed, at) }
  claim every at in from..to {
    if may_be_extra(ties, listed, at) { result.has(at) }
  }

  var found = List<Size>()
  for at in from..to {
    if ties[at].condition == :failed and not ties[at].is_locked and not listed[at] {
      found.push(at)
    }
  }

  found
}

spec fn is_ready(drop: Drop, ties: [Tie], listed: [Bool], bundle_size: Int, carry: Int) -> Bool {
  listed.size == ties.size
    and is_workable(drop, bundle_size, carry)
    and every at in drop.serves { at < ties.size and listed[at] }
}

pub spec fn may_be_extra(ties: [Tie], listed: [Bool], at: Int) -> Bool {
  0 <= at < ties.size
    and listed.size == ties.size
    and ties[at].condition == :failed
    and not ties[at].is_locked
    and not listed[at]
}

// The bundle stays where it was, and keeps its marks.
pub spec fn only_adds(filled: Drop, drop: Drop, ties: [Tie], listed: [Bool]) -> Bool {
  filled.at == drop.at
    and (every at in drop.serves { filled.serves.has(at) })
    and every at in filled.serves { drop.serves.has(at) or may_be_extra(ties, listed, at) }
}

// The crew walks the list once, so a bundle chooses from between the marks of its two neighbors.
// The one before has had its extras by then.
pub spec fn takes_the_best(
  filled: [Drop],
  drops: [Drop],
  ties: [Tie],
  listed: [Bool],
  bundle_size: Int,
  carry: Int,
) -> Bool {
  every index in 0..filled.size {
    (from, to) = (start_after(filled, index), end_before(drops, index, ties))
    passes_over_none(filled[index], ties, listed, from, to, bundle_size, carry)
  }
}

// A tie in range and in reach is only left if the bundle is used up, on extras that go before it.
spec fn passes_over_none(
  filled: Drop,
  ties: [Tie],
  listed: [Bool],
  from: Int,
  to: Int,
  bundle_size: Int,
  carry: Int,
) -> Bool {
  every left in from..to {
    if may_be_extra(ties, listed, left)
        and (left - filled.at).abs() <= carry
        and not filled.serves.has(left) {
      filled.serves.size == bundle_size and every taken in filled.serves {
        if may_be_extra(ties, listed, taken) { goes_before(taken, left, filled.at, ties) }
      }
    }
  }
}

spec fn goes_before(one: Int, other: Int, drop_at: Int, ties: [Tie]) -> Bool {
  require 0 <= one < ties.size and 0 <= other < ties.size

  if ties[one].has_joint != ties[other].has_joint { return ties[one].has_joint }
  if ties[one].is_curve != ties[other].is_curve { return ties[one].is_curve }
  (own_carry, other_carry) = ((one - drop_at).abs(), (other - drop_at).abs())
  own_carry < other_carry or (own_carry == other_carry and one < other)
}

spec fn start_after(drops: [Drop], index: Int) -> Int {
  if 0 < index <= drops.size and drops[index - 1].serves.size > 0 {
    drops[index - 1].last() + 1
  } else {
    0
  }
}

spec fn end_before(drops: [Drop], index: Int, ties: [Tie]) -> Int {
  if 0 < index + 1 < drops.size and drops[index + 1].serves.size > 0 {
    drops[index + 1].first()
  } else {
    ties.size
  }
}
