// Chooses the ties to replace. A choice is a list of picks, with one Bool for each tie.
import ./checks { Check, fit }
import ./cover { Demand, is_as_good, is_cover, is_within, meets, smallest_cover, tally }
import ./favor { shift_picks }
import ./track { Tie }

// The track as it will be once the picked ties have been replaced.
pub fn renewed(ties: [Tie], picks: [Bool]) -> List<Tie> {
  require picks.size == ties.size
  claim result.size == ties.size
  claim every at in 0..ties.size {
    result[at]
      == if picks[at] { Tie { ..ties[at], condition: :sound, is_pinned: false } } else { ties[at] }
  }

  List.filled_by(ties.size, at => if picks[at] { ties[at].made_sound() } else { ties[at] })
}

// A choice does the job if it has the pinned ties and leaves sound and locked ones alone, and every
// check either passes afterward, or has had all the ties replaced that can be.
pub spec fn does_the_job(picks: [Bool], ties: [Tie], checks: [Check]) -> Bool {
  is_allowed(picks, ties)
    and has_pins(picks, ties)
    and every check in checks { does_its_best(picks, ties, check) }
}

pub spec fn is_allowed(picks: [Bool], ties: [Tie]) -> Bool {
  picks.size == ties.size and every at in 0..ties.size {
    if picks[at] { ties[at].condition != :sound and not ties[at].is_locked }
  }
}

pub spec fn has_pins(picks: [Bool], ties: [Tie]) -> Bool {
  picks.size == ties.size and every at in 0..ties.size {
    if ties[at].is_pinned { picks[at] }
  }
}

pub spec fn does_its_best(picks: [Bool], ties: [Tie], check: Check) -> Bool {
  check.to <= ties.size
    and picks.size == ties.size
    and (check.passes(renewed(ties, picks)) or is_exhausted(picks, ties, check))
}

pub spec fn is_exhausted(picks: [Bool], ties: [Tie], check: Check) -> Bool {
  require check.to <= ties.size and picks.size == ties.size

  every at in check.from..check.to {
    picks[at] or ties[at].condition == :sound or ties[at].is_locked
  }
}

// Of the smallest choices that do the job, looks for one that takes out the most failed ties.
pub fn choose(ties: [Tie], checks: [Check]) -> List<Bool> {
  proved require fit(checks, ties)
  claim does_the_job(result, ties, checks)

  // No other choice does the job with fewer ties.
  claim every rival: List<Bool> {
    if does_the_job(rival, ties, checks) {
      tally(result, 0, ties.size) <= tally(rival, 0, ties.size)
    }
  }

  open = replaceable(ties)
  demands = demands_of(ties, open, checks)
  smallest = smallest_cover(open, demands)
  shifted = shift_picks(smallest, open, ties.map(tie => tie.condition == :failed), demands)
  if is_as_good(shifted, smallest, open, demands) { shifted } else { smallest }
}

// Replacing more of the ties that can be replaced never undoes the job.
pub proof fn more_does_the_job(fewer: [Bool], more: [Bool], ties: [Tie], checks: [Check]) {
  require does_the_job(fewer, ties, checks) and is_within(fewer, more) and is_allowed(more, ties)
  claim does_the_job(more, ties, checks)
}

fn replaceable(ties: [Tie]) -> List<Bool> { ties.map(tie => tie.is_replaceable()) }

fn demands_of(ties: [Tie], open: [Bool], checks: [Check]) -> List<Demand> {
  proved require fit(checks, ties) and open == replaceable(ties)
  claim every demand in result { meets(open, demand) }
  claim every picks: List<Bool> {
    is_cover(picks, open, result) == does_the_job(picks, ties, checks)
  }

  var demands = pin_demands(ties)
  for check in checks {
    demand = demand_of(ties, open, check)
    if demand.picks > 0 { demands.push(demand) }
  }

  demands
}

// A pin is a range of one tie that demands a pick.
fn pin_demands(ties: [Tie]) -> List<Demand> {
  claim every picks: List<Bool> {
    if picks.size == ties.size {
      (every demand in result { meets(picks, demand) }) == has_pins(picks, ties)
    }
  }

  var demands = List<Demand>()
  for at, tie in ties {
    if tie.is_pinned { demands.push(Demand { from: at, to: at + 1, picks: 1 }) }
  }

  demands
}

// A check that can't be met asks for all that can be done, so the track gets as near as it can.
fn demand_of(ties: [Tie], open: [Bool], check: Check) -> Demand {
  proved require check.to <= ties.size and open == replaceable(ties)
  claim meets(open, result)
  claim every picks: List<Bool> {
    if is_allowed(picks, ties) { meets(picks, result) == does_its_best(picks, ties, check) }
  }

  // Each pick brings a check one tie nearer to passing. That holds for a row too, where a worn tie
  // is already good, because a row that doesn't pass has only failed ties.
  prove every picks: List<Bool> {
    if is_allowed(picks, ties) {
      picked = tally(picks, check.from, check.to)
      check.passes(renewed(ties, picks)) == (check.good_ties(ties) + picked >= check.needed())
        and is_exhausted(picks, ties, check) == (picked >= tally(open, check.from, check.to))
    }
  }

  shortfall = max(check.needed() - check.good_ties(ties), 0)
  Demand {
    from: check.from,
    to: check.to,
    picks: min(shortfall, tally(open, check.from, check.to)),
  }
}
