import ./checks { all_checks, breaches }
import ./limits { Limits, Standard }
import ./sketch { sketch, small_limits }

fn chosen(ties: [Tie], limits: Limits = small_limits) -> Text {
  choose(ties, all_checks(ties, limits))
    .map(is_picked => if is_picked { "x" } else { "." })
    .join("")
}

test "a track within its limits needs nothing" { expect chosen(sketch("..FF..w.")) == "........" }

test "one tie in the middle breaks up a row of five" {
  expect chosen(sketch("...FFFFF...")) == ".....x....."
}

test "a locked tie is worked around" {
  expect chosen(sketch("...FFFFF...", locks: "    LL")) == "...x..x...."
}

test "a limit that can't be met gets all that can be done for it" {
  ties = sketch("...FFFFF...", locks: "    LLL")
  checks = all_checks(ties, small_limits)
  expect chosen(ties) == "...x...x..."
  left = breaches(checks, renewed(ties, choose(ties, checks)))
  expect left == [Check { rule: :row, from: 4, to: 7, needed: 1, is_curve: false }]
}
