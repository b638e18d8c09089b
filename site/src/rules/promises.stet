// What a report promises an inspector. These are about rows, stretches and joints as
// definitions.stet has them, so a tie that the checks overlook would break a proof here. None of
// this is built.
import ./bundles { is_best_placed }
import ./checks { Check, Rule, all_checks, breaches }
import ./definitions { is_long_row, is_real, is_weak_joint, is_weak_stretch, under_joint }
import ./findings { Finding, is_tight, sums_up }
import ./limits { Limits }
import ./lists { Delivery, Mark }
import ./plan { does_the_job, has_pins, is_allowed, is_exhausted, renewed }
import ./report { Report, drops_for, report_for }
import ./spares { takes_the_best }
import ./survey { Survey }
import ./track { Tie }
import ./verdict { verdict_on }

// Every breach is named, both as the track was found and after the work, and nothing else is.
pub proof fn names_every_breach(survey: Survey, report: Report) {
  require report_for(survey) returns _ and report_for(survey) == report
  claim is_true_account(report.findings, survey.ties, survey.ties, survey.limits)
  claim is_true_account(report.unmet, survey.ties, report.after, survey.limits)

  gathers_a_true_account(report.findings, survey.ties, survey.ties, survey.limits)

  // The work moves no curve or joint, so the same checks serve after it.
  gathers_a_true_account(report.unmet, survey.ties, report.after, survey.limits)
}

// A failed row that reaches a curve is never quoted the looser limit of straight track. A report's
// findings sum up its breaches, both as the track was found and after the work.
pub proof fn holds_rows_to_the_curve(
  findings: [Finding],
  walked: [Tie],
  ties: [Tie],
  limits: Limits,
  from: Size,
  to: Size,
  at: Size,
) {
  require ties.size == walked.size
  require sums_up(findings, breaches(all_checks(walked, limits), ties), ties)
  require is_long_row(walked, ties, limits, from, to) and from <= at < to and walked[at].is_curve
  claim any found in findings {
    found.rule == :row and found.has(at) and found.worst.limit <= limits.curve.failed_in_row
  }

  broken = breaches(all_checks(walked, limits), ties)
  prove every check in broken { is_real(walked, ties, limits, check) } by {
    definitions.finds_nothing_else(walked, ties, limits, check)
  }

  definitions.finds_every_long_row(walked, ties, limits, from, to, at)
  prove any check in broken {
    check.rule == :row and check.from <= at < check.to and check.is_curve
  }

  prove any found in findings {
    found.rule == :row and found.has(at) and found.worst.is_curve
  }
}

// No bad tie is left in the track under a "Can't be met", unless it's locked.
pub proof fn gives_up_on_no_tie(survey: Survey, report: Report, finding: Finding, at: Size) {
  require report_for(survey) returns _ and report_for(survey) == report
  require report.unmet.has(finding) and finding.from <= at < finding.to
  claim report.list.has(at) or survey.ties[at].condition == :sound or survey.ties[at].is_locked

  // The tie is in a check that still fails.
  left = breaches(all_checks(survey.ties, survey.limits), report.after)
  prove left.has(finding.worst) and is_tight(finding, left, report.after)
  prove any check in left { check.from <= at < check.to } by {
    match finding.rule {
      :row => {
        definitions.finds_nothing_else(survey.ties, report.after, survey.limits, finding.worst)
        (from, to) = (finding.from, finding.to)
        definitions.finds_every_long_row(survey.ties, report.after, survey.limits, from, to, at)
      }
      :stretch | :joint => {}
    }
  }

  // The plan has done all that it can for such a check.
  prove every check in left { is_exhausted(report.picks, survey.ties, check) }
}

// Extras aside, the list is no longer than any other that has the pins, and leaves a breach only
// where nothing more can be done.
pub proof fn wastes_no_tie(survey: Survey, report: Report, rival: List<Bool>) {
  require report_for(survey) returns _ and report_for(survey) == report
  require is_allowed(rival, survey.ties) and has_pins(rival, survey.ties)
  require every breach: Check {
    if is_real(survey.ties, renewed(survey.ties, rival), survey.limits, breach) {
      is_exhausted(rival, survey.ties, breach)
    }
  }

  claim report.required.count(it => it) <= rival.count(it => it)

  // A check that the rival fails is a real breach, so the rival has done all that it can for it.
  checks = all_checks(survey.ties, survey.limits)
  after = renewed(survey.ties, rival)
  prove every check in breaches(checks, after) { is_exhausted(rival, survey.ties, check) } by {
    definitions.finds_nothing_else(survey.ties, after, survey.limits, check)
  }

  // So it's one of the rivals that a report's list is no longer than.
  prove does_the_job(rival, survey.ties, checks)
}

// Every pinned tie is listed, and not as an extra. No sound or locked tie is listed.
pub proof fn lists_every_pin(survey: Survey, report: Report, at: Size) {
  require report_for(survey) returns _ and report_for(survey) == report
  require at < survey.ties.size

  spec tie = survey.ties[at]
  claim if tie.is_pinned { report.list.has(at) and not report.is_extra(at) }
  claim if tie.condition == :sound or tie.is_locked { not report.list.has(at) }
}

// A crew may skip any of the extras, and still do all that can be done for the limits.
pub proof fn lets_extras_be_skipped(survey: Survey, report: Report, done: List<Bool>) {
  require report_for(survey) returns _ and report_for(survey) == report
  require done.size == survey.ties.size
  require every at in 0..done.size { report.is_extra(at) or done[at] == report.picks[at] }
  claim does_the_job(done, survey.ties, all_checks(survey.ties, survey.limits))

  plan.more_does_the_job(report.required, done, survey.ties, all_checks(survey.ties, survey.limits))
}

// Using spares never adds or moves a bundle, or takes a tie off the list. All that it adds is
// extra.
pub proof fn only_adds_extras(survey: Survey, off: Report, on: Report) {
  require not survey.uses_spares and report_for(survey) returns _ and report_for(survey) == off
  require report_for(Survey { ..survey, uses_spares: true }) returns _
  require report_for(Survey { ..survey, uses_spares: true }) == on
  claim on.drops.size == off.drops.size
  claim every index, drop in off.drops {
    on.drops[index].at == drop.at and every at in drop.serves { on.drops[index].serves.has(at) }
  }

  claim every at in 0..survey.ties.size { off.picks[at] == (on.picks[at] and not on.is_extra(at)) }

  // No spare is left while there's a tie for it, and none goes to a tie out of turn.
  claim takes_the_best(
    on.drops,
    off.drops,
    survey.ties,
    off.picks,
    survey.bundle_size,
    survey.carry(),
  )

  prove off.picks == off.required
  prove on.required == off.required
  prove off.drops == drops_for(survey, off.required)
  prove on.drops == drops_for(Survey { ..survey, uses_spares: true }, off.required)
}

// Neither pins nor spares change the breaches, as the track was found or after the work.
pub proof fn breaches_alike_however_pinned(survey: Survey, other: Survey, breach: Check) {
  require report_for(survey) returns _ and report_for(other) returns _
  require survey.limits == other.limits and differ_only_in_pins(survey.ties, other.ties)
  claim if is_real(survey.ties, survey.ties, survey.limits, breach) {
    is_real(other.ties, other.ties, other.limits, breach)
  }

  claim if is_real(survey.ties, report_for(survey).after, survey.limits, breach) {
    is_real(other.ties, report_for(other).after, other.limits, breach)
  }

  (report, other_report) = (report_for(survey), report_for(other))
  if is_real(survey.ties, survey.ties, survey.limits, breach) {
    definitions.stays_real(survey.ties, survey.ties, other.ties, other.ties, survey.limits, breach)
  }

  // A breach that's left has had all its ties replaced that can be, so no other list does better.
  if is_real(survey.ties, report.after, survey.limits, breach) {
    prove every at in breach.from..breach.to { not report.after[at].is_replaceable() } by {
      definitions.finds_each_tie(survey.ties, report.after, survey.limits, breach, at)
    }

    definitions.stays_real(
      survey.ties, report.after, other.ties, other_report.after, survey.limits, breach,
    )
  }
}

spec fn differ_only_in_pins(ties: [Tie], others: [Tie]) -> Bool {
  ties.size == others.size and every at in 0..ties.size {
    Tie { ..ties[at], is_pinned: false } == Tie { ..others[at], is_pinned: false }
  }
}

// The marking list has each listed tie once, in walking order, and no other.
pub proof fn marks_each_tie_once(survey: Survey, report: Report, marks: List<Mark>) {
  require report_for(survey) returns _ and report_for(survey) == report
  require lists.marks(survey, report) returns _ and lists.marks(survey, report) == marks
  claim marks.map(mark => mark.tie - 1) == report.list
  claim every later in 0..marks.size {
    every earlier in 0..later { marks[earlier].tie < marks[later].tie }
  }
}

// A crew that goes by the two lists finds a new tie for every mark, within the longest carry.
pub proof fn leaves_no_crew_short(
  survey: Survey,
  report: Report,
  marks: List<Mark>,
  deliveries: List<Delivery>,
) {
  require report_for(survey) returns _ and report_for(survey) == report
  require lists.marks(survey, report) returns _ and lists.marks(survey, report) == marks
  require lists.deliveries(survey, report) returns _
    and lists.deliveries(survey, report) == deliveries
  claim every line in deliveries {
    line.used == marks.count(mark => mark.bundle == line.bundle)
      and line.used >= 1
      and line.spare >= 0
      and line.used + line.spare == survey.bundle_size
  }

  claim every line in deliveries {
    1 <= line.tie <= survey.ties.size and line.carry <= survey.longest_carry
  }

  // Both sides are in hundredths of an inch.
  claim every mark in marks {
    1 <= mark.bundle <= deliveries.size
      and (mark.tie - deliveries[mark.bundle - 1].tie).abs() * survey.spacing.units
        <= survey.longest_carry * 12 * 100
  }
}

// Nobody is told to leave a bundle under a crossing or on a bridge.
pub proof fn leaves_no_bundle_in_the_road(survey: Survey, report: Report, lines: List<Delivery>) {
  require report_for(survey) returns _ and report_for(survey) == report
  require lists.deliveries(survey, report) returns _ and lists.deliveries(survey, report) == lines
  claim every line in lines {
    1 <= line.tie <= survey.ties.size and not survey.ties[line.tie - 1].is_locked
  }
}

// No unlocked tie would serve a bundle's marks better. Extras have no say, since they move no
// bundle.
pub proof fn drops_each_bundle_at_its_best(survey: Survey, report: Report) {
  require not survey.uses_spares and report_for(survey) returns _ and report_for(survey) == report
  claim every drop in report.drops { is_best_placed(drop, survey.ties, survey.carry()) }

  prove report.drops == drops_for(survey, report.required)
}

// Track that's called clear, as found or after the work, has been entered to its end and has no
// breach.
pub proof fn passes_off_no_track_as_clear(survey: Survey, report: Report) {
  require report_for(survey) returns _ and report_for(survey) == report
  claim if verdict_on(survey, report.findings) == :clear { is_clear(survey, survey.ties) }
  claim if verdict_on(survey, report.unmet) == :clear { is_clear(survey, report.after) }

  names_every_breach(survey, report)
}

// How far a survey is entered never changes its breaches, list or bundles.
pub proof fn plans_alike_however_far_entered(survey: Survey, other: Survey) {
  require identical(Survey { ..survey, ties_to_enter: 0 }, Survey { ..other, ties_to_enter: 0 })
  require report_for(survey) returns _ and report_for(other) returns _
  claim report_for(survey) == report_for(other)
}

spec fn is_clear(survey: Survey, ties: [Tie]) -> Bool {
  survey.ties_to_enter == 0 and every at in 0..ties.size {
    not is_weak_joint(survey.ties, ties, survey.limits, at) and every to in 0..=ties.size {
      not is_long_row(survey.ties, ties, survey.limits, at, to)
        and not is_weak_stretch(survey.ties, ties, survey.limits, at, to)
    }
  }
}

spec fn is_true_account(findings: [Finding], walked: [Tie], ties: [Tie], limits: Limits) -> Bool {
  has_ranges = every from in 0..ties.size {
    every to in 0..=ties.size { names_range(findings, walked, ties, limits, from, to) }
  }

  has_joints = every at in 0..ties.size { names_joint(findings, walked, ties, limits, at) }
  has_ranges
    and has_joints
    and every found in findings { is_real(walked, ties, limits, found.worst) }
}

spec fn names_range(
  findings: [Finding],
  walked: [Tie],
  ties: [Tie],
  limits: Limits,
  from: Int,
  to: Int,
) -> Bool {
  (not is_long_row(walked, ties, limits, from, to) or span(findings, :row, from, to))
    and (not is_weak_stretch(walked, ties, limits, from, to) or span(findings, :stretch, from, to))
}

spec fn span(findings: [Finding], rule: Rule, from: Int, to: Int) -> Bool {
  any found in findings { found.rule == rule and found.from <= from and to <= found.to }
}

spec fn names_joint(
  findings: [Finding],
  walked: [Tie],
  ties: [Tie],
  limits: Limits,
  at: Int,
) -> Bool {
  not is_weak_joint(walked, ties, limits, at) or any found in findings {
    found.rule == :joint and (found.from, found.to) == under_joint(ties, limits, at)
  }
}

proof fn gathers_a_true_account(findings: [Finding], walked: [Tie], ties: [Tie], limits: Limits) {
  require ties.size == walked.size
  require sums_up(findings, breaches(all_checks(walked, limits), ties), ties)
  claim is_true_account(findings, walked, ties, limits)

  prove every from in 0..ties.size {
    every to in 0..=ties.size { names_range(findings, walked, ties, limits, from, to) }
  } by {
    if is_long_row(walked, ties, limits, from, to) {
      definitions.finds_every_long_row(walked, ties, limits, from, to, from)
    }

    if is_weak_stretch(walked, ties, limits, from, to) {
      definitions.finds_every_weak_stretch(walked, ties, limits, from, to)
    }
  }

  prove every at in 0..ties.size { names_joint(findings, walked, ties, limits, at) } by {
    if is_weak_joint(walked, ties, limits, at) {
      definitions.finds_every_weak_joint(walked, ties, limits, at)
    }
  }

  prove every found in findings { is_real(walked, ties, limits, found.worst) } by {
    definitions.finds_nothing_else(walked, ties, limits, found.worst)
  }
}
