// Compares whole reports with a slow model. The model is written from README.md, and calls none of
// the code that it checks.
import random
import ./bundles { Drop }
import ./checks { Rule }
import ./limits { Limits, Standard }
import ./lists
import ./report { report_for }
import ./survey { Survey }
import ./track { Condition, Tie }

// `short_by` is how many more sound ties a stretch or a joint needs.
data Breach { rule: Rule, from: Int, to: Int, limit: Int, short_by: Int = 0, is_curve: Bool }

fn breach_of(rule: Rule, ties: [Tie], limits: Limits, from: Int, to: Int) -> Breach? {
  is_curve = ties[from..to].any(tie => tie.is_curve)
  (straight, local) = (limits.straight, if is_curve { limits.curve } else { limits.straight })
  limit = match rule {
    :row => min(straight.failed_in_row, local.failed_in_row)
    :stretch => max(straight.sound_in_stretch, local.sound_in_stretch)
    :joint => max(straight.sound_at_joint, local.sound_at_joint)
  }

  if rule == :row {
    if to - from <= limit or ties[from..to].any(tie => tie.condition != :failed) { return none }
    return Breach { rule, from, to, limit, is_curve }
  }

  short_by = Int(limit) - ties[from..to].count(tie => tie.condition == :sound)
  if short_by <= 0 { return none }
  Breach { rule, from, to, limit, short_by, is_curve }
}

fn all_breaches(ties: [Tie], limits: Limits) -> List<Breach> {
  var ranges = List<(Rule, Int, Int)>()
  for at, tie in ties {
    for to in at + 1..=ties.size {
      ranges.push((:row, at, to))
      if to - at == min(limits.stretch, ties.size) { ranges.push((:stretch, at, to)) }
    }

    if tie.has_joint {
      ranges.push(
        (:joint, max(Int(at) - limits.joint_reach, 0), min(at + limits.joint_reach + 1, ties.size))
      )
    }
  }

  ranges.filter_map(((rule, from, to)) => breach_of(rule, ties, limits, from, to))
}

// Breaches of one rule that share a tie are read as one, unless they're at joints.
fn expected_lines(rule: Rule, ties: [Tie], limits: Limits) -> List<Text> {
  var groups = List<List<Breach>>()
  for breach in all_breaches(ties, limits).filter(it => it.rule == rule) {
    if rule != :joint and groups.last() is some(group) and group.any(it => breach.from < it.to) {
      groups[groups.size - 1].push(breach)
    } else {
      groups.push([breach])
    }
  }

  groups.map(group => line_for(group))
}

fn line_for(group: [Breach]) -> Text {
  (from, to) = (group[0].from, group.sorted_by(it => -it.to)[0].to)
  worst = group.sorted_by(it => (-it.short_by, not it.is_curve))[0]
  (sound, length) = (worst.limit - worst.short_by, worst.to - worst.from)
  place = if to - from == 1 { "Tie {from + 1}" } else { "Ties {from + 1}–{to}" }
  problem = match worst.rule {
    :row => "{to - from} failed in a row, limit"
    :stretch if group.size == 1 => "{sound} sound in these {length}, needs"
    :stretch => "{sound} sound in the worst {length}, needs"
    :joint => "{sound} sound at a joint, needs"
  }

  "{place}: {problem} {worst.limit}{if worst.is_curve { " on a curve" } else { "" }}"
}

// Ties are often failed and locked, and the row limits are often far apart, so that a row which
// can't be cleared often meets the end of a curve.
fn random_survey(edit rng: random.Rng, longest: Int) -> Survey {
  ties = List.filled_by(1 + rng.below(longest), _ => Tie {
    condition: [Condition.sound, :worn, :failed, :failed, :failed, :failed][rng.below(6)],
    is_curve: rng.below(5) == 0,
    has_joint: rng.below(5) == 0,
    is_locked: rng.below(3) == 0,
  })

  limits = Limits {
    straight: Standard {
      failed_in_row: rng.below(7),
      sound_in_stretch: rng.below(3),
      sound_at_joint: rng.below(2),
    },
    curve: Standard {
      failed_in_row: rng.below(3),
      sound_in_stretch: rng.below(4),
      sound_at_joint: rng.below(3),
    },
    stretch: 1 + rng.below(8),
    joint_reach: rng.below(3),
  }

  Survey { name: "", ties, limits, bundle_size: 1 + rng.below(4), longest_carry: rng.below(12) }
}

fn with_random_pins(take survey: Survey, edit rng: random.Rng) -> Survey {
  for at in 0..survey.ties.size {
    if can_be_replaced(survey.ties[at]) and rng.below(4) == 0 { survey.ties[at].is_pinned = true }
  }

  survey
}

test "pins change neither the breaches found nor what can't be met" (seed: u32) {
  var rng = random.new(seed)
  survey = random_survey(edit rng, 30)
  (plain, pinned) = (report_for(survey), report_for(with_random_pins(survey, edit rng)))
  expect pinned.findings == plain.findings and pinned.unmet == plain.unmet
}

test "the findings read as the model's do, before the work and after it" (seed: u32) {
  var rng = random.new(seed)
  survey = random_survey(edit rng, 30)
  report = report_for(survey)
  for rule in Rule.all {
    found = report.findings.filter(it => it.rule == rule)
    unmet = report.unmet.filter(it => it.rule == rule)
    expect found.map(it => "{it.place()}: {it.problem()}")
      == expected_lines(rule, survey.ties, survey.limits)
    expect unmet.map(it => "{it.place()}: {it.problem()}")
      == expected_lines(rule, report.after, survey.limits)
  }
}

test "each mark has a reason, which is the breaches that its tie is in" (seed: u32) {
  var rng = random.new(seed)
  survey = random_survey(edit rng, 30)
  breaches = all_breaches(survey.ties, survey.limits)
  for mark in lists.marks(survey, report_for(survey)) {
    var reasons = List<Text>()
    for (rule, name) in [
      (Rule.row, "Failed in a row"),
      (:stretch, "Weak stretch"),
      (:joint, "Weak joint"),
    ] {
      if breaches.any(it => it.rule == rule and it.from < mark.tie <= it.to) { reasons.push(name) }
    }

    expect not reasons.is_empty() and mark.reasons == reasons.join(", ")
  }
}

test "locked ties are blamed just where new ties throughout would clear the finding" (seed: u32) {
  var rng = random.new(seed)
  var survey = random_survey(edit rng, 30)

  // These are near the length of a stretch, so that one of the two is often beyond it.
  survey.limits.straight.sound_in_stretch = survey.limits.stretch - rng.below(2)
  survey.limits.curve.sound_in_stretch = survey.limits.stretch + rng.below(2)
  left = all_breaches(survey.ties.map(tie => Tie { ..tie, condition: :sound }), survey.limits)
  for finding in report_for(survey).unmet {
    would_stay = left.any(
      it => it.rule == finding.rule
        and if it.rule == :joint {
          it.from == finding.from and it.to == finding.to
        } else {
          finding.has(it.from)
        }
    )

    expect finding.obstacle().contains("locked") == not would_stay
  }
}

fn can_be_replaced(tie: Tie) -> Bool { tie.condition != :sound and not tie.is_locked }

// The ties used, and then the failed ones left. It's none if a pin is left, or a breach that could
// be helped.
fn cost(list: [Size], survey: Survey) -> (Int, Int)? {
  var after: List<Tie> = copy survey.ties
  for at in list {
    after[at] = Tie { ..after[at], condition: :sound, is_pinned: false }
  }

  if after.any(tie => tie.is_pinned) { return none }
  left = all_breaches(after, survey.limits)
  if left.any(it => after[it.from..it.to].any(can_be_replaced)) { return none }
  (list.size, after.count(tie => tie.condition == :failed))
}

test "of all the lists for a small track, the model finds none better" (seed: u32) {
  set_time_limit(120s)
  var rng = random.new(seed)
  plain = random_survey(edit rng, 10)
  survey = each(plain, with_random_pins(plain, edit rng))
  var rivals: List<List<Size>> = [[]]
  for at, tie in survey.ties {
    if can_be_replaced(tie) { rivals.append(rivals.map(rival => rival + [at])) }
  }

  expect cost(report_for(survey).list, survey)
    == rivals.filter_map(it => cost(it, survey)).sorted()[0]
}

fn is_within_carry(at: Int, drop_at: Int, survey: Survey) -> Bool {
  (at - drop_at).abs() * survey.spacing.units <= survey.longest_carry * 1200
}

fn carrying(drop: Drop) -> Int { drop.serves.sum(at => (Int(at) - drop.at).abs()) }

// Tries every tie of the track for one bundle.
fn best_drop(serves: [Size], survey: Survey) -> Drop? {
  List
    .filled_by(survey.ties.size, at => Drop { at, serves })
    .filter(drop => not survey.ties[drop.at].is_locked)
    .filter(drop => serves.all(at => is_within_carry(at, drop.at, survey)))
    .min_by(drop => (carrying(drop), drop.at))
}

// best[n] serves the list from its place n on. Of plans that are as good, the one whose first
// bundle stops soonest is kept.
fn best_drops(list: [Size], survey: Survey) -> List<Drop> {
  var best = List.filled(list.size + 1, List<Drop>())
  for from in reverse 0..list.size {
    var plans = List<List<Drop>>()
    for to in from + 1..=min(from + survey.bundle_size, list.size) {
      if best_drop(list[from..to], survey) is some(drop) { plans.push([drop] + best[to]) }
    }

    best[from] = plans.sorted_by(plan => (plan.size, plan.sum(carrying)))[0]
  }

  best[0]
}

// The marks are far apart for the carry, so that a bundle often has to leave its middle one, and
// locked ties come in runs, as they do under crossings.
fn survey_with_crossings(edit rng: random.Rng) -> Survey {
  var survey = random_survey(edit rng, 60), is_locked = false
  for edit tie in survey.ties {
    if rng.below(3) == 0 { is_locked = not is_locked }
    tie = Tie {
      ..tie,
      is_locked,
      condition: if rng.below(2) == 0 { :sound } else { tie.condition },
    }
  }

  Survey { ..survey, bundle_size: 1 + rng.below(6), longest_carry: rng.below(20) }
}

test "bundles are dropped where the model drops them" (seed: u32) {
  var rng = random.new(seed)
  survey = each(random_survey(edit rng, 30), survey_with_crossings(edit rng))
  report = report_for(survey)
  expect report.drops == best_drops(report.list, survey)
}

// With the locks taken off, the model drops bundles as the page did before it kept off them.
test "locked ties that are under no drop move none" (seed: u32) {
  var rng = random.new(seed)
  survey = each(random_survey(edit rng, 30), survey_with_crossings(edit rng))
  report = report_for(survey)
  unlocked = Survey { ..survey, ties: survey.ties.map(tie => Tie { ..tie, is_locked: false }) }
  before = best_drops(report.list, unlocked)
  expect (report.drops == before) == before.all(drop => not survey.ties[drop.at].is_locked)
}

fn goes_before(one: Int, other: Int, drop_at: Int, ties: [Tie]) -> Bool {
  if ties[one].has_joint != ties[other].has_joint { return ties[one].has_joint }
  if ties[one].is_curve != ties[other].is_curve { return ties[one].is_curve }
  (near, far) = ((one - drop_at).abs(), (other - drop_at).abs())
  if near != far { near < far } else { one < other }
}

// Hands out the spares one at a time, and looks over the whole track for each.
fn spares_used(take drops: List<Drop>, survey: Survey) -> List<Drop> {
  for index in 0..drops.size {
    while drops[index].serves.size < survey.bundle_size {
      var best: Size? = none
      for at, tie in survey.ties {
        hundredths = (Int(at) - drops[index].at).abs() * survey.spacing.units
        if tie.condition != :failed or tie.is_locked { continue }
        if hundredths > survey.longest_carry * 1200 or drops.any(it => it.serves.has(at)) {
          continue
        }

        if index > 0 and drops[index - 1].serves.any(mark => mark > at) { continue }
        if index + 1 < drops.size and drops[index + 1].serves.any(mark => mark < at) { continue }
        if best is some(rival) and goes_before(rival, at, drops[index].at, survey.ties) { continue }
        best = at
      }

      extra = best else break
      drops[index].serves.push(extra)
    }

    drops[index].serves.sort()
  }

  drops
}

test "spares go where the model puts them, and change nothing else" (seed: u32) {
  var rng = random.new(seed)
  var survey = with_random_pins(random_survey(edit rng, 60), edit rng)

  // Loose limits and larger bundles leave more failed ties, and more spares for them.
  if rng.below(3) > 0 {
    loose = Standard { failed_in_row: 5, sound_in_stretch: 0, sound_at_joint: 0 }
    survey.limits = Limits { straight: loose, curve: loose }
  }

  survey.bundle_size = 1 + rng.below(8)
  (off, on) = (report_for(survey), report_for(Survey { ..survey, uses_spares: true }))
  expect on.drops == spares_used(off.drops, survey)
  expect on.findings == off.findings and on.unmet == off.unmet
  for at, tie in survey.ties {
    is_marked = on.drops.any(drop => drop.serves.has(at))
    expect on.is_extra(at) == (is_marked and not off.list.has(at)) and not off.is_extra(at)
    expect on.after[at].condition == if is_marked { :sound } else { tie.condition }
  }
}
