import ./limits { Standard }
import ./sketch { sketch, small_limits }

fn found(ties: [Tie], limits: Limits = small_limits) -> List<Text> {
  breaches(all_checks(ties, limits), ties).map(it => "{it.rule.name} {it.from}..{it.to}")
}

test "a row of failed ties may reach its limit, and a worn tie ends it" {
  expect found(sketch("...FF...")) == []
  expect found(sketch("...FFwF...")) == []
  expect found(sketch("...FFF...")) == ["row 3..6"]
}

test "the first and last ties are checked" {
  expect found(sketch("FFF....FFF")) == ["row 0..3", "row 7..10"]
  expect found(sketch("wwwww......wwwww")) == ["stretch 0..6", "stretch 10..16"]
}

test "a stretch can start at any tie" {
  expect found(sketch("....www.ww....")) == ["stretch 4..10"]
}

test "one tie on a curve brings the curve's limits" {
  expect found(sketch("...FF...", curves: "    c")) == ["row 3..5"]
  expect found(sketch("...FF...", curves: "ccc  ccc")) == []
  expect found(sketch("...ww..ww...", curves: "   c")) == ["stretch 3..9"]
  expect found(sketch("...ww..ww...", curves: "ccc      ccc")) == []
}

test "a curve is never held to less than straight track" {
  lax = Standard { failed_in_row: 9, sound_in_stretch: 0, sound_at_joint: 0 }
  limits = Limits { ..small_limits, curve: lax }
  expect found(sketch("FFFww.", curves: "cccccc", joints: " j"), limits: limits)
    == ["row 0..3", "stretch 0..6", "joint 0..3"]
}

test "a joint needs sound ties within its reach" {
  expect found(sketch("...www...", joints: "    j")) == ["joint 3..6"]
  expect found(sketch("...www...", joints: "   j j")) == []
  expect found(sketch("...ww....", curves: "  c", joints: "   j")) == ["joint 2..5"]
  expect found(sketch("ww....ww", joints: "j      j")) == ["joint 0..2", "joint 6..8"]
}

test "a track that's shorter than a stretch is checked whole" {
  expect found(sketch("ww.")) == ["stretch 0..3"]
  expect found(sketch("")) == []
}
