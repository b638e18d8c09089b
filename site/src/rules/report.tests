import ./limits { Limits, Standard }
import ./lists
import ./sample { sample_survey }
import ./sketch { sketch, small_limits }

test "a report has the list, its bundles and what's left in breach" {
  ties = sketch("...FFFFF....FFF....FFFFF...", locks: "            LLL")
  survey = Survey { name: "", ties, limits: small_limits, spacing: 24, longest_carry: 15 }
  report = report_for(survey)
  expect report.findings.filter(it => it.rule == :row).map(it => it.place())
    == ["Ties 4–8", "Ties 13–15", "Ties 20–24"]
  expect report.list == [5, 21]
  expect report.unmet.map(it => it.place()) == ["Ties 13–15"]

  // The two are 32 feet apart, but the three ties halfway between them are locked. So one bundle
  // does for both only with a carry of 20.
  expect report.drops.map(drop => drop.at) == [5, 21]
  for (longest_carry, places) in [(16, "5 21"), (19, "5 21"), (20, "11")] {
    expect report_for(Survey { ..survey, longest_carry }).drops.map(drop => "{drop.at}").join(" ")
      == places
  }
}

test "a locked row at either end of a curve is cut as short as it can be" {
  straight = Standard { ..small_limits.straight, failed_in_row: 3 }
  limits = Limits { ..small_limits, straight }
  leaving = report_for(Survey {
    name: "",
    ties: sketch("....FFF....", curves: "ccccc", locks: "    LL"),
    limits,
  })

  expect leaving.list == [6] and leaving.unmet.map(it => it.place()) == ["Ties 5–6"]
  entering = report_for(Survey {
    name: "",
    ties: sketch("....FFF....", curves: "      ccccc", locks: "     LL"),
    limits,
  })

  expect entering.list == [4] and entering.unmet.map(it => it.place()) == ["Ties 6–7"]
}

test "locked ties aren't given as the only obstacle where a curve's limit asks too much" {
  limits = Limits {
    ..small_limits,
    straight: Standard { ..small_limits.straight, sound_in_stretch: 4 },
    curve: Standard { ..small_limits.curve, sound_in_stretch: 7 },
  }

  ties = sketch("wwwww.......", curves: "         ccc", locks: "LLLLL")
  unmet = report_for(Survey { name: "", ties, limits }).unmet
  expect unmet.map(it => "{it.place()}: {it.obstacle()}")
    == ["Ties 1–12: The limit on a curve asks for 7 sound ties out of 6."]
}

test "on a whole mile, no worn tie is listed where a failed one nearby would do" {
  survey = sample_survey()
  report = report_for(survey)
  checks = all_checks(survey.ties, survey.limits)
  worn = report.list.filter(at => survey.ties[at].condition == :worn)
  expect not worn.is_empty()
  for at in worn {
    nearby = checks.filter(check => check.from <= at < check.to)
    for other in max(at - 24, 0)..min(at + 24, survey.ties.size) {
      if report.after[other].condition != :failed or report.after[other].is_locked { continue }
      var swapped = copy report.after
      swapped[at].condition = :worn
      swapped[other].condition = :sound
      expect nearby.any(check => not check.passes(swapped))
    }
  }
}

test "repainting one tie of the sample leaves the picks on far stretches where they were" {
  set_time_limit(120s)
  survey = sample_survey()
  before = report_for(survey).list
  for at in 45..survey.ties.size by 100 {
    var repainted = copy survey
    repainted.ties[at].condition = if survey.ties[at].condition == :failed {
      :worn
    } else {
      :failed
    }

    after = report_for(repainted).list
    expect after.filter(tie => (Int(tie) - at).abs() > 150)
      == before.filter(tie => (Int(tie) - at).abs() > 150)
  }
}

test "any survey that could be opened gets a report, and both of the crew's lists" (
  survey: Survey,
) {
  report = report_for(survey)
  expect report.drops.all(drop => not survey.ties[drop.at].is_locked)
  expect lists.marks(survey, report).size == report.list.size
  expect lists.deliveries(survey, report).sum(line => line.used) == report.list.size
}

test "the longest list is shared out, among the smallest bundles and the largest" {
  set_time_limit(120s)
  (bundle_size, bundles) = each((1, 10_000), (200, 50))
  limits = Limits {
    ..small_limits,
    straight: Standard { ..small_limits.straight, failed_in_row: 0 },
  }

  ties = sketch("F".repeat(10_000))
  report =
    report_for(Survey { name: "", ties, limits, spacing: 10, bundle_size, longest_carry: 5280 })
  expect report.list.size == 10_000 and report.drops.size == bundles and report.unmet.is_empty()
}

test "a crossing under the sample's sixth bundle moves that drop, and no other" {
  var survey = sample_survey()
  before = report_for(survey)
  expect before.drops.map(drop => drop.at + 1)
    == [65, 154, 627, 761, 1073, 1413, 1587, 2106, 2134, 2473, 2517, 2904, 3127]
  for number in 1408..=1414 { survey.ties[number - 1].is_locked = true }
  report = report_for(survey)
  expect report.drops.map(drop => drop.at + 1)
    == [65, 154, 627, 761, 1073, 1415, 1587, 2106, 2134, 2473, 2517, 2904, 3127]
  expect report.drops.map(drop => drop.serves) == before.drops.map(drop => drop.serves)
  expect report.drops[5].serves.size == 14 and report.list.size == 175
}

test "the longest bridge takes a bundle at each end, if no drop beside it reaches across" {
  var ties = sketch("w".repeat(10_000))
  for at in 0..10_000 {
    if 100 <= at < 9900 { ties[at].is_locked = true } else { ties[at].is_pinned = true }
  }

  survey = Survey { name: "", ties, spacing: 10, bundle_size: 200, longest_carry: 5280 }
  expect report_for(survey).drops.map(drop => drop.at) == [49, 9949]
}
