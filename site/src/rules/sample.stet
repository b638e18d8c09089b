// A made-up mile of branch line, so that the first screen has something to show.
import random
import ./survey { Survey, ties_in_mile }
import ./track { Condition, Tie }

const ties_per_rail = 24

const curves = [(84, 176), (620, 810), (1490, 1640), (2380, 2660)]
const crossings = [(222, 234), (1902, 1918)]

// Ties rot together where the ballast doesn't drain.
const wet_spots = [
  (30, 66), (118, 160), (270, 310), (470, 500), (690, 770), (1050, 1110), (1320, 1350),
  (1540, 1610), (2090, 2150), (2450, 2540), (2880, 2925), (3110, 3150),
]

pub fn sample_survey() -> Survey {
  var rng = random.new(41)
  var ties = List.filled_by(ties_in_mile, at => Tie {
    condition: condition_for(is_in(wet_spots, at), rng.below(100)),
    is_curve: is_in(curves, at),
    has_joint: at % ties_per_rail == 20,
    is_locked: is_in(crossings, at),
  })

  // The first crossing shows what a limit that can't be met looks like.
  for at in 226..230 { ties[at].condition = :failed }
  Survey { name: "Sample: Cedar Branch, MP 41 to 42", ties }
}

fn is_in(ranges: [(Int, Int)], at: Int) -> Bool { ranges.any(((from, to)) => from <= at < to) }

table condition_for(is_wet: Bool, percent: Int) -> Condition {
  true  | 0..=44  => :failed
  true  | 45..=71 => :worn
  false | 0..=7   => :failed
  false | 8..=23  => :worn
  _     | _       => :sound
}
