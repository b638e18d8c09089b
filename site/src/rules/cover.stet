// The puzzle behind a plan, with the railroad left out: pick the fewest of the open places, so that
// each of some ranges gets as many picks as it demands.

pub data Demand { from: Size, to: Size, picks: Size } where from <= to

// How many of the flags in a range are set.
pub fn tally(flags: [Bool], from: Size, to: Size) -> Int {
  require from <= to <= flags.size

  flags[from..to].count(flag => flag)
}

pub fn meets(picks: [Bool], demand: Demand) -> Bool {
  demand.to <= picks.size and tally(picks, demand.from, demand.to) >= demand.picks
}

pub spec fn is_within(picks: [Bool], open: [Bool]) -> Bool {
  picks.size == open.size and every at in 0..picks.size {
    if picks[at] { open[at] }
  }
}

pub spec fn is_cover(picks: [Bool], open: [Bool], demands: [Demand]) -> Bool {
  is_within(picks, open) and every demand in demands { meets(picks, demand) }
}

// Takes the demands in the order that they end, and meets each with the last places that it can,
// since those are the likeliest to help the next.
pub fn smallest_cover(open: [Bool], demands: [Demand]) -> List<Bool> {
  proved require every demand in demands { meets(open, demand) }
  claim is_cover(result, open, demands)
  claim every rival: List<Bool> {
    if is_cover(rival, open, demands) { tally(result, 0, open.size) <= tally(rival, 0, open.size) }
  }

  in_order = demands.sorted_by(demand => demand.to)
  var picks = List.filled(open.size, false)
  for done, demand in in_order {
    invariant is_cover(picks, open, in_order[..done])

    // This is what the sorting is for: nothing has been picked past the end of a demand to come.
    invariant every later in in_order[done..] { is_clear_from(picks, later.to) }
    invariant every rival: List<Bool> {
      if is_cover(rival, open, demands) { trails(picks, rival) }
    }

    picks = meet(picks, open, demand)
  }

  picks
}

// Whether a proposal is a cover that's no larger than one that's known.
pub fn is_as_good(proposal: [Bool], known: [Bool], open: [Bool], demands: [Demand]) -> Bool {
  require known.size == open.size
  claim result
    == (is_cover(proposal, open, demands)
      and tally(proposal, 0, open.size) <= tally(known, 0, open.size))

  if proposal.size != open.size { return false }
  for at, is_picked in proposal {
    if is_picked and not open[at] { return false }
  }

  demands.all(demand => meets(proposal, demand))
    and tally(proposal, 0, open.size) <= tally(known, 0, open.size)
}

fn meet(take picks: List<Bool>, open: [Bool], demand: Demand) -> List<Bool> {
  proved require is_within(picks, open) and is_clear_from(picks, demand.to)
  proved require meets(open, demand)
  claim is_within(old picks, result) and is_within(result, open)
  claim is_clear_from(result, demand.to)
  claim meets(result, demand)
  claim every rival: List<Bool> {
    if is_within(rival, open) and meets(rival, demand) and trails(old picks, rival) {
      trails(result, rival)
    }
  }

  var missing = demand.picks - tally(picks, demand.from, demand.to)
  var at = demand.to
  while missing > 0 {
    invariant demand.from <= at <= demand.to
    invariant is_within(old picks, picks) and is_within(picks, open)
    invariant is_clear_from(picks, demand.to)
    invariant every passed in at..demand.to { picks[passed] == open[passed] }
    invariant missing == demand.picks - tally(picks, demand.from, demand.to)
    invariant every rival: List<Bool> {
      if is_within(rival, open) and meets(rival, demand) and trails(old picks, rival) {
        trails(picks, rival)
      }
    }

    at -= 1
    if open[at] and not picks[at] {
      prove every rival: List<Bool> {
        if is_within(rival, open) and meets(rival, demand) and trails(picks, rival) {
          trails(picks.with_item_at(at, true), rival)
        }
      } by {
        last_place_trails(picks, rival, demand, at)
      }

      picks[at] = true
      missing -= 1
    }
  }

  picks
}

spec fn is_clear_from(picks: [Bool], from: Size) -> Bool {
  every at in from..picks.size { not picks[at] }
}

// At no point along the way have more picks been made than the rival has made.
spec fn trails(picks: [Bool], rival: [Bool]) -> Bool {
  picks.size == rival.size
    and every end in 0..=picks.size { tally(picks, 0, end) <= tally(rival, 0, end) }
}

// This is why the cover is the smallest. A rival that meets a demand that we don't is strictly
// ahead at its end, and so it's ahead all the way back to the last place that we've left unpicked.
proof fn last_place_trails(picks: [Bool], rival: [Bool], demand: Demand, at: Size) {
  require demand.from <= at < demand.to <= picks.size and not picks[at]
  require trails(picks, rival) and is_clear_from(picks, demand.to)
  require tally(picks, demand.from, demand.to) < tally(rival, demand.from, demand.to)
  require every passed in at + 1..demand.to {
    if rival[passed] { picks[passed] }
  }

  claim trails(picks.with_item_at(at, true), rival)

  tally_splits(rival, demand.from, demand.to)
  prove tally(picks, 0, demand.to) < tally(rival, 0, demand.to)
  prove every end in at + 1..=demand.to { tally(picks, 0, end) < tally(rival, 0, end) } by {
    tally_splits(rival, end, demand.to)
  }
}

proof fn tally_splits(flags: [Bool], middle: Size, to: Size) {
  require middle <= to <= flags.size
  claim tally(flags, 0, to) == tally(flags, 0, middle) + tally(flags, middle, to)
}
