// One bad patch fails many checks that overlap. A finding gathers them into one thing to read.
import ./checks { Check, Rule, fit }
import ./track { Tie }

pub data Finding {
  rule: Rule,
  from: Size,
  to: Size,
  // This is the check that's furthest from passing, and `good_ties` is what it has.
  worst: Check,
  good_ties: Int,
  // This one needs the most good ties. It may be beyond reach even if the worst one isn't.
  strictest: Check,
}

pub fn Finding.has(self, at: Int) -> Bool { @from <= at < @to }

pub spec fn includes(findings: [Finding], breach: Check) -> Bool {
  any finding in findings { holds(finding, breach) }
}

// A joint's finding never stands in for a neighbor, even if it has all of that one's ties.
pub spec fn holds(finding: Finding, breach: Check) -> Bool {
  finding.rule == breach.rule
    and finding.from <= breach.from
    and breach.to <= finding.to
    and (breach.rule != :joint or finding.worst == breach)
}

// Each tie of a finding is there because of a breach. A row is given whole, from end to end.
pub spec fn is_tight(finding: Finding, breaches: [Check], ties: [Tie]) -> Bool {
  finding.to <= ties.size and match finding.rule {
    :row => is_whole_row(ties, finding.from, finding.to)
    :stretch => every at in finding.from..finding.to {
      any breach in breaches { holds(finding, breach) and breach.from <= at < breach.to }
    }
    :joint => finding.from == finding.worst.from and finding.to == finding.worst.to
  }
}

pub spec fn is_whole_row(ties: [Tie], from: Int, to: Int) -> Bool {
  0 <= from < to <= ties.size
    and (every at in from..to { ties[at].condition == :failed })
    and (from == 0 or ties[from - 1].condition != :failed)
    and (to == ties.size or ties[to].condition != :failed)
}

// The findings give all of these breaches and nothing more, with true counts.
pub spec fn sums_up(findings: [Finding], breaches: [Check], ties: [Tie]) -> Bool {
  (every breach in breaches { does_justice_to(findings, breach, ties) })
    and every finding in findings {
      breaches.has(finding.worst)
        and holds(finding, finding.worst)
        and is_tight(finding, breaches, ties)
        and finding.good_ties == finding.worst.good_ties(ties)
    }
}

// The breach is in a finding, and is no further from passing than that finding says. Each breach of
// a row is one tie from passing, so there it's the curve's limit that mustn't be passed over.
spec fn does_justice_to(findings: [Finding], breach: Check, ties: [Tie]) -> Bool {
  breach.to <= ties.size and any finding in findings {
    holds(finding, breach)
      and breach.needed() - breach.good_ties(ties) <= finding.worst.needed() - finding.good_ties
      and (breach.rule != :row or not breach.is_curve or finding.worst.is_curve)
  }
}

pub fn gather(breaches: [Check], ties: [Tie]) -> List<Finding> {
  proved require fit(breaches, ties)
  proved require every breach in breaches { not breach.passes(ties) }
  claim sums_up(result, breaches, ties)

  // The findings come in walking order.
  claim every index in 1..result.size { result[index - 1].from <= result[index].from }

  var findings = List<Finding>()
  for breach in breaches {
    if findings.last() is some(latest) and latest.runs_into(breach) {
      findings[findings.size - 1] = latest.joined(breach, breach.good_ties(ties))
    } else {
      findings.push(finding_of(breach, ties))
    }
  }

  findings.sorted_by(finding => finding.from)
}

// A row is reported whole, even if only its end that's on a curve breaks a limit.
fn finding_of(breach: Check, ties: [Tie]) -> Finding {
  require breach.to <= ties.size
  claim holds(result, breach) and result.worst == breach
  claim result.good_ties == breach.good_ties(ties)
  claim if breach.rule != :row { result.from == breach.from and result.to == breach.to }
  claim if breach.rule == :row and not breach.passes(ties) {
    is_whole_row(ties, result.from, result.to)
  }

  var from = breach.from, to = breach.to
  if breach.rule == :row {
    while from > 0 and ties[from - 1].condition == :failed { from -= 1 }
    while to < ties.size and ties[to].condition == :failed { to += 1 }
  }

  good_ties = breach.good_ties(ties)
  Finding { rule: breach.rule, from, to, worst: breach, good_ties, strictest: breach }
}

// Each joint is a finding of its own, however near the next one is.
fn Finding.runs_into(self, breach: Check) -> Bool {
  breach.rule == @rule and @rule != :joint and @from <= breach.from < @to
}

fn Finding.joined(self, breach: Check, good_ties: Int) -> Finding {
  strictest = if breach.needed() > @strictest.needed() { breach } else { @strictest }
  wider = Finding { ..self, to: max(@to, breach.to), strictest }
  is_worse =
    (breach.needed() - good_ties, breach.is_curve) > (@worst.needed() - @good_ties, @worst.is_curve)
  if is_worse { Finding { ..wider, worst: breach, good_ties } } else { wider }
}

pub fn Finding.place(self) -> Text {
  if @to - @from == 1 { "Tie {@to}" } else { "Ties {@from + 1}–{@to}" }
}

pub fn Finding.problem(self) -> Text {
  length = @worst.to - @worst.from
  limit = "{@worst.limit}{on_curve(@worst)}"
  which = if @to - @from > length { "the worst" } else { "these" }
  match @rule {
    :row => "{@to - @from} failed in a row, limit {limit}"
    :stretch => "{@good_ties} sound in {which} {length}, needs {limit}"
    :joint => "{@good_ties} sound at a joint, needs {limit}"
  }
}

// What's said of a finding that can't be met.
pub fn Finding.why_unmet(self) -> Text { "{@problem()}. {@obstacle()}" }

// Why a finding is still there after the work.
pub fn Finding.obstacle(self) -> Text {
  length = @strictest.to - @strictest.from
  if @strictest.needed() > length {
    "The limit{on_curve(@strictest)} asks for {@strictest.limit} sound ties out of {length}."
  } else {
    "Only replacing locked ties would clear it."
  }
}

fn on_curve(check: Check) -> Str {
  if check.is_curve { " on a curve" } else { "" }
}
