// The report as lists for people. Ties and bundles are numbered from 1, and feet are from tie 1.
import fields { Fields }
import ./checks { Rule }
import ./findings { Finding }
import ./report { Report }
import ./survey { Survey, feet }

// A line of the marking list.
pub data Mark { tie: Int, feet: Int, condition: Text, track: Text, reasons: Text, bundle: Int }

pub Mark is Fields

pub fn marks(survey: Survey, report: Report) -> List<Mark> {
  var lines = List<Mark>()
  for bundle in 1..=report.drops.size { lines.append(marks_for(bundle, survey, report)) }
  lines
}

pub fn marks_for(bundle: Int, survey: Survey, report: Report) -> List<Mark> {
  report.drops[bundle - 1].serves.map(at => Mark {
    tie: at + 1,
    feet: feet(at, survey.spacing),
    condition: survey.ties[at].condition.label,
    track: if survey.ties[at].is_curve { "Curve" } else { "Straight" },
    reasons: breaches_at(report.findings, at),
    bundle,
  })
}

pub table breach_name(rule: Rule) -> Str {
  :row     => "Failed in a row"
  :stretch => "Weak stretch"
  :joint   => "Weak joint"
}

fn breaches_at(findings: [Finding], at: Size) -> Text {
  broken = Rule.all.filter(rule => findings.any(it => it.rule == rule and it.has(at)))
  broken.map(rule => breach_name(rule)).join(", ")
}

// All that's known about one tie.
pub fn describe_tie(survey: Survey, report: Report, at: Size) -> Text {
  tie = survey.ties[at]
  var text = "Tie {at + 1} at {feet(at, survey.spacing).with_commas()} ft: {tie.condition.name}"
  if tie.is_curve { text.add(", on a curve") }
  if tie.has_joint { text.add(", at a joint") }
  if tie.is_locked { text.add(", locked") }
  if report.picks[at] {
    text.add(". Replace it ({breaches_at(report.findings, at).lower_ascii()})")
  }

  "{text}."
}

// A line of the list of bundles.
pub data Delivery {
  bundle: Int,
  tie: Int,
  feet: Int,
  serves: Text,
  used: Int,
  spare: Int,
  carry: Int,
}

pub Delivery is Fields

pub fn deliveries(survey: Survey, report: Report) -> List<Delivery> {
  var lines = List<Delivery>()
  for index, drop in report.drops {
    used = drop.serves.size
    (first, last) = (drop.serves[0] + 1, drop.serves[used - 1] + 1)
    lines.push(Delivery {
      bundle: index + 1,
      tie: drop.at + 1,
      feet: feet(drop.at, survey.spacing),
      serves: if used == 1 { "{first}" } else { "{first}–{last}" },
      used,
      spare: survey.bundle_size - used,
      carry: feet(drop.longest_carry(), survey.spacing),
    })
  }

  lines
}
