// Gives each bundle's spare ties to extras: failed ties that neither a limit nor a pin calls for.
import ./bundles { BundleSize, Drop }
import ./track { Tie }

// `listed` has a Bool for each tie, which says whether one of the drops serves it already.
pub fn with_extras(
  drops: [Drop],
  ties: [Tie],
  listed: [Bool],
  bundle_size: BundleSize,
  carry: Size,
) -> List<Drop> {
  // The crew walks the list once, so a bundle keeps between the marks of its two neighbors.
  var filled = List<Drop>(), from: Size = 0
  for index, drop in drops {
    to = if drops.get(index + 1) is some(next) { next.serves[0] } else { ties.size }
    var extras = candidates(ties, listed, max(from, drop.at - carry), min(to, drop.at + carry + 1))
    extras.sort_by(at => rank(ties[at], at, drop))
    extras.truncate(bundle_size - drop.serves.size)
    serves = (drop.serves + extras).sorted()
    from = serves[serves.size - 1] + 1
    filled.push(Drop { at: drop.at, serves })
  }

  filled
}

fn candidates(ties: [Tie], listed: [Bool], from: Size, to: Size) -> List<Size> {
  var found = List<Size>()
  for at in from..to {
    if ties[at].condition == :failed and not ties[at].is_locked and not listed[at] {
      found.push(at)
    }
  }

  found
}

// The lowest goes first.
fn rank(tie: Tie, at: Size, drop: Drop) -> (Bool, Bool, Int, Size) {
  (not tie.has_joint, not tie.is_curve, (Int(at) - drop.at).abs(), at)
}
