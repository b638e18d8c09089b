import ./lists
import ./report { Report, report_for }
import ./sample { sample_survey }
import ./sketch { sketch, small_limits }
import ./survey { Survey }

fn using_spares(ties: [Tie]) -> Survey {
  Survey { name: "", ties, limits: small_limits, spacing: 24, uses_spares: true }
}

// Each bundle's extras, by their numbers.
fn extras(report: Report) -> List<List<Int>> {
  report.drops.map(drop => drop.serves.filter(at => report.is_extra(at)).map(at => Int(at) + 1))
}

pub const one_bundle = Survey {
  ..using_spares(
    sketch(
      "...FFF..F.F..F..w..F.F........",
      curves: "            ccc",
      joints: "                   j j",
      locks: "          L",
    )
  ),
  longest_carry: 30,
}

test "spares go to joints, then curves, then the nearest ties, within the carry" {
  for (bundle_size, expected) in [
    (1, ""), (2, "20"), (3, "14 20"), (4, "5 14 20"), (16, "4 5 9 14 20"),
  ] {
    report = report_for(Survey { ..one_bundle, bundle_size })
    expect report.drops.map(drop => drop.at + 1) == [6]
    expect extras(report)[0].map(it => "{it}").join(" ") == expected
  }
}

test "of two ties that are as near, the lower number goes first" {
  survey = using_spares(sketch("F.w.F", pins: "  p"))
  expect extras(report_for(Survey { ..survey, bundle_size: 2 })) == [[1]]
}

pub const two_bundles = Survey {
  ..using_spares(
    sketch(
      ".www...F...F.......w.w..F.....",
      curves: "           c",
      joints: "                        j",
      pins: " ppp               p p",
    )
  ),
  bundle_size: 4,
}

test "an extra lies between the marks of the bundles on each side" {
  expect report_for(two_bundles).drops
    == [Drop { at: 2, serves: [1, 2, 3, 11] }, Drop { at: 19, serves: [19, 21, 24] }]
}

test "no bundle is dropped for extras alone" {
  var survey = using_spares(sketch("...FFFF....F...", locks: "   LLLL"))
  unpinned = report_for(survey)
  expect unpinned.drops.is_empty() and unpinned.list.is_empty() and unpinned.unmet.size == 1
  survey.ties[11].is_pinned = true
  pinned = report_for(survey)
  expect pinned.list == [11] and pinned.unmet == unpinned.unmet
  expect lists.deliveries(survey, pinned).map(line => line.spare) == [15]
}

test "the sample's spares are all used, from the same drops" {
  plain = report_for(sample_survey())
  report = report_for(Survey { ..sample_survey(), uses_spares: true })
  expect plain.list.size == 175 and report.list.size == 208
  expect report.drops.map(drop => drop.at) == plain.drops.map(drop => drop.at)
  expect extras(report)[0] == [69] and extras(report)[5] == [1413, 1494]
}

test "pinning the sample's failed ties under joints takes another off the list" {
  var survey = sample_survey()
  for number in [69, 309, 717, 837, 1125, 1413, 3021] { survey.ties[number - 1].is_pinned = true }
  expect report_for(survey).list.size == 181
}
