// Each kind of breach as an inspector would define it, and proofs that the checks mean just that.
// None of this is built into the page.
//
// Curves and joints are read from `walked`, and conditions from `ties`. So each proof covers both
// the track as it was found and the same track after any work on it.
import ./checks { Check, all_checks, breaches, check_at, row_off_curve }
import ./limits { Limits, Standard }
import ./track { Tie }

// A range of ties is held to the curve's values if any one of them is on a curve.
spec fn standard_for(walked: [Tie], limits: Limits, from: Int, to: Int) -> Standard {
  require 0 <= from <= to <= walked.size

  limits.standard(any at in from..to { walked[at].is_curve })
}

pub spec fn is_long_row(walked: [Tie], ties: [Tie], limits: Limits, from: Int, to: Int) -> Bool {
  0 <= from < to <= ties.size
    and ties.size == walked.size
    and (every at in from..to { ties[at].condition == :failed })
    and to - from > standard_for(walked, limits, from, to).failed_in_row
}

pub spec fn is_weak_stretch(
  walked: [Tie],
  ties: [Tie],
  limits: Limits,
  from: Int,
  to: Int,
) -> Bool {
  0 <= from < to <= ties.size
    and ties.size == walked.size
    and to - from == min(limits.stretch, ties.size)
    and sound_ties(ties[from..to]) < standard_for(walked, limits, from, to).sound_in_stretch
}

// The range of ties that a joint rests on.
pub spec fn under_joint(ties: [Tie], limits: Limits, at: Int) -> (Int, Int) {
  (max(at - limits.joint_reach, 0), min(at + limits.joint_reach + 1, ties.size))
}

pub spec fn is_weak_joint(walked: [Tie], ties: [Tie], limits: Limits, at: Int) -> Bool {
  (from, to) = under_joint(ties, limits, at)
  0 <= at < ties.size
    and ties.size == walked.size
    and walked[at].has_joint
    and sound_ties(ties[from..to]) < standard_for(walked, limits, from, to).sound_at_joint
}

spec fn sound_ties(ties: [Tie]) -> Int { ties.count(tie => tie.condition == :sound) }

pub proof fn finds_every_weak_stretch(
  walked: [Tie],
  ties: [Tie],
  limits: Limits,
  from: Int,
  to: Int,
) {
  require is_weak_stretch(walked, ties, limits, from, to)
  claim any found in breaches(all_checks(walked, limits), ties) {
    found.rule == :stretch and found.from == from and found.to == to
  }

  prove check_at(:stretch, walked, limits, from) is some(check) and not check.passes(ties)
}

pub proof fn finds_every_weak_joint(walked: [Tie], ties: [Tie], limits: Limits, at: Int) {
  require is_weak_joint(walked, ties, limits, at)
  claim any found in breaches(all_checks(walked, limits), ties) {
    found.rule == :joint and (found.from, found.to) == under_joint(ties, limits, at)
  }

  prove check_at(:joint, walked, limits, at) is some(check) and not check.passes(ties)
}

// Each tie of a long row is in a breach, so the plan overlooks none of them.
pub proof fn finds_every_long_row(
  walked: [Tie],
  ties: [Tie],
  limits: Limits,
  from: Int,
  to: Int,
  at: Int,
) {
  require is_long_row(walked, ties, limits, from, to) and from <= at < to
  claim any found in breaches(all_checks(walked, limits), ties) {
    found.rule == :row and from <= found.from <= at < found.to <= to
  }

  decreases to - from

  // The row is trimmed toward the tie for as long as it's too long, and what's left is a check.
  if from < at and is_long_row(walked, ties, limits, from + 1, to) {
    finds_every_long_row(walked, ties, limits, from + 1, to, at)
  } else if at < to - 1 and is_long_row(walked, ties, limits, from, to - 1) {
    finds_every_long_row(walked, ties, limits, from, to - 1, at)
  } else if check_at(:row, walked, limits, from) is some(check) and check.to == to {
    prove not check.passes(ties)
  } else {
    prove walked[from].is_curve and at == to - 1
    prove every other in from + 1..to { not walked[other].is_curve }
    prove row_off_curve(walked, limits, at) is some(check)
      and check.from == from
      and not check.passes(ties)
  }
}

// A breach is real if its ties break a limit, and it quotes the value that's in force for them.
pub spec fn is_real(walked: [Tie], ties: [Tie], limits: Limits, found: Check) -> Bool {
  if found.to > walked.size { return false }
  standard = standard_for(walked, limits, found.from, found.to)
  found.is_curve == (any at in found.from..found.to { walked[at].is_curve }) and match found.rule {
    :row => found.limit == standard.failed_in_row
      and is_long_row(walked, ties, limits, found.from, found.to)
    :stretch => found.limit == standard.sound_in_stretch
      and is_weak_stretch(walked, ties, limits, found.from, found.to)
    :joint => found.limit == standard.sound_at_joint and any at in found.from..found.to {
      is_weak_joint(walked, ties, limits, at)
        and (found.from, found.to) == under_joint(ties, limits, at)
    }
  }
}

pub proof fn finds_nothing_else(walked: [Tie], ties: [Tie], limits: Limits, found: Check) {
  require ties.size == walked.size
  require breaches(all_checks(walked, limits), ties).has(found)
  claim is_real(walked, ties, limits, found)

  prove any at in 0..ties.size { is_check_for(walked, limits, found, at) }
}

// Each tie of a real breach is in a check that fails.
pub proof fn finds_each_tie(walked: [Tie], ties: [Tie], limits: Limits, real: Check, at: Int) {
  require is_real(walked, ties, limits, real) and real.from <= at < real.to
  claim any found in breaches(all_checks(walked, limits), ties) { found.from <= at < found.to }

  match real.rule {
    :row => finds_every_long_row(walked, ties, limits, real.from, real.to, at)
    :stretch => finds_every_weak_stretch(walked, ties, limits, real.from, real.to)
    :joint => {
      prove every joint in real.from..real.to {
        if is_weak_joint(walked, ties, limits, joint) {
          any found in breaches(all_checks(walked, limits), ties) {
            (found.from, found.to) == under_joint(ties, limits, joint)
          }
        }
      } by {
        if is_weak_joint(walked, ties, limits, joint) {
          finds_every_weak_joint(walked, ties, limits, joint)
        }
      }
    }
  }
}

// A breach is still one on a track with the same curves and joints, if none of its ties is better.
pub proof fn stays_real(
  walked: [Tie],
  ties: [Tie],
  other_walked: [Tie],
  others: [Tie],
  limits: Limits,
  real: Check,
) {
  require is_real(walked, ties, limits, real)
  require ties.size == walked.size
    and other_walked.size == walked.size
    and others.size == walked.size
  require every at in real.from..real.to {
    other_walked[at].is_curve == walked[at].is_curve
      and other_walked[at].has_joint == walked[at].has_joint
      and (ties[at].condition == :sound or others[at].condition == ties[at].condition)
  }

  claim is_real(other_walked, others, limits, real)

  prove sound_ties(others[real.from..real.to]) <= sound_ties(ties[real.from..real.to])
}

spec fn is_check_for(walked: [Tie], limits: Limits, found: Check, at: Int) -> Bool {
  require 0 <= at < walked.size

  check_at(found.rule, walked, limits, at) == found or row_off_curve(walked, limits, at) == found
}
