import random
import ./checks { all_checks, breaches }
import ./limits { Limits, Standard }
import ./sketch { sketch, small_limits }
import ./track { Condition }

fn chosen(ties: [Tie], limits: Limits = small_limits) -> Text {
  choose(ties, all_checks(ties, limits))
    .map(is_picked => if is_picked { "x" } else { "." })
    .join("")
}

test "a track within its limits needs nothing" { expect chosen(sketch("..FF..w.")) == "........" }

test "one tie in the middle breaks up a row of five" {
  expect chosen(sketch("...FFFFF...")) == ".....x....."
}

test "a locked tie is worked around" {
  expect chosen(sketch("...FFFFF...", locks: "    LL")) == "...x..x...."
}

test "a limit that can't be met gets all that can be done for it" {
  ties = sketch("...FFFFF...", locks: "    LLL")
  checks = all_checks(ties, small_limits)
  expect chosen(ties) == "...x...x..."
  left = breaches(checks, renewed(ties, choose(ties, checks)))
  expect left == [Check { rule: :row, from: 4, to: 7, limit: 2, is_curve: false }]
}

test "a failed tie is replaced before a worn one, where either would do" {
  expect chosen(sketch("...wFwww...")) == "....x......"
}

test "a worn tie is replaced where it does the work of two failed ones" {
  expect chosen(sketch("...FwwwF...", joints: "    j j")) == ".....x....."
}

test "a pin takes the place of the tie that would have been picked" {
  expect chosen(sketch("...FFF....")) == ".....x...."
  expect chosen(sketch("...FFF....", pins: "   p")) == "...x......"
}

test "a pin that clears no limit is picked as well" {
  expect chosen(sketch("...FFFFF......w.....", pins: "              p")) == ".....x........x....."
  both = chosen(sketch("...FFFFF......w.....", pins: "   p          p"))
  expect both is "...x.x........x....." | "...x..x.......x....."
}

fn random_standard(edit rng: random.Rng) -> Standard {
  Standard {
    failed_in_row: rng.below(4),
    sound_in_stretch: rng.below(4),
    sound_at_joint: rng.below(3),
  }
}

fn random_tie(edit rng: random.Rng) -> Tie {
  Tie {
    condition: [Condition.sound, :worn, :worn, :failed, :failed][rng.below(5)],
    is_curve: rng.below(8) == 0,
    has_joint: rng.below(6) == 0,
    is_locked: rng.below(7) == 0,
  }
}

// Lower is better: first how far the checks fall short, then the ties used, then failed ones left.
fn cost(picks: [Bool], ties: [Tie], checks: [Check]) -> (Int, Int, Int) {
  after = renewed(ties, picks)
  shortfall = checks.sum(check => max(check.needed() - check.good_ties(after), 0))
  (shortfall, picks.count(it => it), after.count(tie => tie.condition == :failed))
}

test "no choice at all is better, on a small track" (seed: u32) {
  set_time_limit(120s)
  var rng = random.new(seed)
  ties = List.filled_by(10, _ => random_tie(edit rng))
  limits = Limits {
    straight: random_standard(edit rng),
    curve: random_standard(edit rng),
    stretch: 2 + rng.below(6),
    joint_reach: rng.below(3),
  }

  checks = all_checks(ties, limits)
  ours = cost(choose(ties, checks), ties, checks)
  for bits in 0..1024 {
    rival = List.filled_by(10, at => (bits >> at) & 1 == 1 and ties[at].is_replaceable())
    if rival.count(it => it) == bits.count_ones() { expect ours <= cost(rival, ties, checks) }
  }
}
