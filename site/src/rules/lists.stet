// The report as lists for people. Ties and bundles are numbered from 1, and feet are from tie 1.
import fields { Fields }
import ./bundles { Drop }
import ./checks { Rule }
import ./findings { Finding }
import ./report { Report }
import ./survey { Survey, feet }

// A line of the marking list. Its note is empty unless the tie is pinned or an extra.
pub data Mark {
  tie: Int,
  feet: Int,
  condition: Text,
  track: Text,
  reasons: Text,
  bundle: Int,
  note: Text,
}

pub Mark is Fields

// What's printed after a mark's number.
pub fn Mark.details(self) -> Text {
  "{@condition.lower_ascii()}, {@feet.with_commas()} ft{as_ending(@note)}"
}

fn note_at(survey: Survey, report: Report, at: Size) -> Str {
  if survey.ties[at].is_pinned { "Pinned" } else if report.is_extra(at) { "Extra" } else { "" }
}

fn as_ending(note: Str) -> Text {
  if note.is_empty() { "" } else { ", {note.lower_ascii()}" }
}

pub fn marks(survey: Survey, report: Report) -> List<Mark> {
  claim result.map(mark => mark.tie - 1) == report.drops.flat_map(drop => drop.serves)
  claim every mark in result { is_true_mark(mark, survey, report) }
  claim every index, drop in report.drops {
    result.count(mark => mark.bundle == index + 1) == drop.serves.size
  }

  var lines = List<Mark>()
  for done in 0..report.drops.size {
    invariant every mark in lines { mark.bundle <= done }
    invariant every index in 0..done {
      lines.count(mark => mark.bundle == index + 1) == report.drops[index].serves.size
    }

    lines.append(marks_for(done + 1, survey, report))
  }

  lines
}

pub fn marks_for(bundle: Int, survey: Survey, report: Report) -> List<Mark> {
  require 1 <= bundle <= report.drops.size
  claim result.map(mark => mark.tie - 1) == report.drops[bundle - 1].serves
  claim every mark in result { mark.bundle == bundle and is_true_mark(mark, survey, report) }

  report.drops[bundle - 1].serves.map(at => Mark {
    tie: at + 1,
    feet: feet(at, survey.spacing),
    condition: survey.ties[at].condition.label,
    track: if survey.ties[at].is_curve { "Curve" } else { "Straight" },
    reasons: breaches_at(report.findings, at),
    bundle,
    note: note_at(survey, report, at),
  })
}

// A mark describes its own tie, and names the bundle that serves it.
spec fn is_true_mark(mark: Mark, survey: Survey, report: Report) -> Bool {
  at = mark.tie - 1
  0 <= at < survey.ties.size
    and mark.feet == feet(at, survey.spacing)
    and mark.condition == survey.ties[at].condition.label
    and (mark.track == "Curve") == survey.ties[at].is_curve
    and (mark.note == "Pinned") == survey.ties[at].is_pinned
    and (mark.note == "Extra") == (not survey.ties[at].is_pinned and report.is_extra(at))
    and 1 <= mark.bundle <= report.drops.size
    and report.drops[mark.bundle - 1].serves.has(at)
}

pub table breach_name(rule: Rule) -> Str {
  :row     => "Failed in a row"
  :stretch => "Weak stretch"
  :joint   => "Weak joint"
}

fn breaches_at(findings: [Finding], at: Size) -> Text {
  broken = Rule.all.filter(rule => findings.any(it => it.rule == rule and it.has(at)))
  broken.map(rule => breach_name(rule)).join(", ")
}

// All that's known about one tie.
pub fn describe_tie(survey: Survey, report: Report, at: Size) -> Text {
  tie = survey.ties[at]
  state = if at < survey.entered() { tie.condition.name } else { "not entered" }
  var text = "Tie {at + 1} at {feet(at, survey.spacing).with_commas()} ft: {state}"
  if tie.is_curve { text.add(", on a curve") }
  if tie.has_joint { text.add(", at a joint") }
  if tie.is_locked { text.add(", locked") }
  if report.picks[at] {
    text.add("{as_ending(note_at(survey, report, at))}. Replace it")
    reasons = breaches_at(report.findings, at)
    if not reasons.is_empty() { text.add(" ({reasons.lower_ascii()})") }
  }

  "{text}."
}

// A line of the list of bundles.
pub data Delivery {
  bundle: Int,
  tie: Int,
  feet: Int,
  serves: Text,
  used: Int,
  spare: Int,
  carry: Int,
}

pub Delivery is Fields

pub fn Delivery.usage(self) -> Text { "{@used} to use, {@spare} spare" }

pub fn deliveries(survey: Survey, report: Report) -> List<Delivery> {
  claim result.size == report.drops.size
  claim every index, line in result {
    line.bundle == index + 1 and is_true_delivery(line, report.drops[index], survey)
  }

  var lines = List<Delivery>()
  for index, drop in report.drops {
    used = drop.serves.size
    (first, last) = (drop.serves[0] + 1, drop.serves[used - 1] + 1)
    lines.push(Delivery {
      bundle: index + 1,
      tie: drop.at + 1,
      feet: feet(drop.at, survey.spacing),
      serves: if used == 1 { "{first}" } else { "{first}–{last}" },
      used,
      spare: survey.bundle_size - used,
      carry: feet(drop.longest_carry(), survey.spacing),
    })
  }

  lines
}

spec fn is_true_delivery(line: Delivery, drop: Drop, survey: Survey) -> Bool {
  line.tie == drop.at + 1
    and line.feet == feet(drop.at, survey.spacing)
    and line.used == drop.serves.size
    and line.used + line.spare == survey.bundle_size
    and line.carry == feet(drop.longest_carry(), survey.spacing)
}
