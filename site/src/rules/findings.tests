import ./checks { all_checks, breaches }
import ./limits { Limits, Standard }
import ./sketch { sketch, small_limits }

fn findings_in(ties: [Tie], limits: Limits = small_limits) -> List<Finding> {
  gather(breaches(all_checks(ties, limits), ties), ties)
}

fn described(ties: [Tie], limits: Limits = small_limits) -> List<Text> {
  findings_in(ties, limits: limits).map(finding => "{finding.place()}: {finding.problem()}")
}

test "a long row is one finding" {
  expect described(sketch("...FFFF...")) == ["Ties 4–7: 4 failed in a row, limit 2"]
}

test "a row that reaches a curve is reported whole, with the curve's limit" {
  limits = Limits {
    ..small_limits,
    straight: Standard { ..small_limits.straight, failed_in_row: 3 },
  }

  expected = "Ties 4–6: 3 failed in a row, limit 1 on a curve"
  expect described(sketch("...FFF...", curves: "     c"), limits: limits) == [expected]
  expect described(sketch("...FFF...", curves: "   c"), limits: limits) == [expected]
  expect described(sketch("...FFF...", curves: "     c")) == [expected]
}

test "weak stretches that overlap are one finding, which gives the worst" {
  expect described(sketch("...wwwwww...")) == ["Ties 3–10: 0 sound in the worst 6, needs 2"]
}

test "a single weak stretch is named exactly" {
  expect described(sketch("..www.ww..")) == ["Ties 3–8: 1 sound in these 6, needs 2"]
}

test "each joint is named, and findings come in walking order" {
  expect described(sketch("..wwww....FFF..", joints: "   jj")) == [
    "Ties 3–5: 0 sound at a joint, needs 1",
    "Ties 4–6: 0 sound at a joint, needs 1",
    "Ties 11–13: 3 failed in a row, limit 2",
  ]
}

test "a joint at the end is named, though its neighbor has all of its ties" {
  expect described(sketch("www......", joints: "jj"))
    == ["Ties 1–2: 0 sound at a joint, needs 1", "Ties 1–3: 0 sound at a joint, needs 1"]
}

test "the obstacle is a limit that asks too much, or else locked ties" {
  limits = Limits { ..small_limits, stretch: 1 }
  expect findings_in(sketch("."), limits: limits).map(it => it.obstacle())
    == ["The limit asks for 2 sound ties out of 1."]
  expect findings_in(sketch("w.", locks: "L")).map(it => it.obstacle())
    == ["Only replacing locked ties would clear it."]
}
