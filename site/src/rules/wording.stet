// The limits as an inspector would word them, and proofs that the checks mean just that. None of
// this is built into the page.
//
// Curves and joints are read from `walked`, and conditions from `ties`. So each proof covers both
// the track as it was found and the same track after any work on it.
import ./checks { Check, all_checks, breaches, check_at }
import ./limits { Limits, Standard }
import ./track { Tie }

// A range of ties is held to the curve's values if any one of them is on a curve.
spec fn standard_for(walked: [Tie], limits: Limits, from: Int, to: Int) -> Standard {
  require 0 <= from <= to <= walked.size

  limits.standard(any at in from..to { walked[at].is_curve })
}

pub spec fn is_long_row(walked: [Tie], ties: [Tie], limits: Limits, from: Int, to: Int) -> Bool {
  0 <= from < to <= ties.size
    and ties.size == walked.size
    and (every at in from..to { ties[at].condition == :failed })
    and to - from > standard_for(walked, limits, from, to).failed_in_row
}

pub spec fn is_weak_stretch(
  walked: [Tie],
  ties: [Tie],
  limits: Limits,
  from: Int,
  to: Int,
) -> Bool {
  0 <= from < to <= ties.size
    and ties.size == walked.size
    and to - from == min(limits.stretch, ties.size)
    and sound_ties(ties[from..to]) < standard_for(walked, limits, from, to).sound_in_stretch
}

// The range of ties that a joint rests on.
spec fn under_joint(ties: [Tie], limits: Limits, at: Int) -> (Int, Int) {
  (max(at - limits.joint_reach, 0), min(at + limits.joint_reach + 1, ties.size))
}

pub spec fn is_weak_joint(walked: [Tie], ties: [Tie], limits: Limits, at: Int) -> Bool {
  (from, to) = under_joint(ties, limits, at)
  0 <= at < ties.size
    and ties.size == walked.size
    and walked[at].has_joint
    and sound_ties(ties[from..to]) < standard_for(walked, limits, from, to).sound_at_joint
}

spec fn sound_ties(ties: [Tie]) -> Int { ties.count(tie => tie.condition == :sound) }

pub proof fn finds_every_weak_stretch(
  walked: [Tie],
  ties: [Tie],
  limits: Limits,
  from: Int,
  to: Int,
) {
  require is_weak_stretch(walked, ties, limits, from, to)
  claim any found in breaches(all_checks(walked, limits), ties) {
    found.rule == :stretch and found.from == from and found.to == to
  }

  prove check_at(:stretch, walked, limits, from) is some(check) and not check.passes(ties)
}

pub proof fn finds_every_weak_joint(walked: [Tie], ties: [Tie], limits: Limits, at: Int) {
  require is_weak_joint(walked, ties, limits, at)
  claim any found in breaches(all_checks(walked, limits), ties) {
    found.rule == :joint and (found.from, found.to) == under_joint(ties, limits, at)
  }

  prove check_at(:joint, walked, limits, at) is some(check) and not check.passes(ties)
}

pub proof fn finds_every_long_row(walked: [Tie], ties: [Tie], limits: Limits, from: Int, to: Int) {
  require is_long_row(walked, ties, limits, from, to)
  claim any found in breaches(all_checks(walked, limits), ties) {
    found.rule == :row and from <= found.from and found.to <= to
  }

  decreases to - from

  // If the check at the first tie runs past the row, then the row meets a curve further on.
  if check_at(:row, walked, limits, from) is some(check) and check.to <= to {
    prove not check.passes(ties)
  } else {
    finds_every_long_row(walked, ties, limits, from + 1, to)
  }
}

spec fn is_real(walked: [Tie], ties: [Tie], limits: Limits, found: Check) -> Bool {
  match found.rule {
    :row => is_long_row(walked, ties, limits, found.from, found.to)
    :stretch => is_weak_stretch(walked, ties, limits, found.from, found.to)
    :joint => any at in found.from..found.to {
      is_weak_joint(walked, ties, limits, at)
        and (found.from, found.to) == under_joint(ties, limits, at)
    }
  }
}

pub proof fn finds_nothing_else(walked: [Tie], ties: [Tie], limits: Limits, found: Check) {
  require ties.size == walked.size
  require breaches(all_checks(walked, limits), ties).has(found)
  claim is_real(walked, ties, limits, found)

  prove any at in 0..ties.size { check_at(found.rule, walked, limits, at) == found }
  prove every at in 0..ties.size {
    if check_at(found.rule, walked, limits, at) == found { is_real(walked, ties, limits, found) }
  } by {
    failed_check_is_real(walked, ties, limits, found, at)
  }
}

proof fn failed_check_is_real(walked: [Tie], ties: [Tie], limits: Limits, found: Check, at: Int) {
  require 0 <= at < ties.size and ties.size == walked.size
  require check_at(found.rule, walked, limits, at) == found and not found.passes(ties)
  claim is_real(walked, ties, limits, found)

  match found.rule {
    :row => prove every tie in ties[found.from..found.to] { not found.rule.accepts(tie) }
    :stretch => {}
    :joint => prove is_weak_joint(walked, ties, limits, at)
  }
}
