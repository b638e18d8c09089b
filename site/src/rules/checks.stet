// Turns the limits into checks, which all have one shape: a range of ties needs so many good ones.
// Nothing here knows how the screen cuts the track into rows.
import ./limits { Limits, TieCount }
import ./track { Tie }

pub type Rule = row | stretch | joint

// `limit` is the value in force there: the most failed ties in a row, or else the least sound ones.
pub data Check { rule: Rule, from: Size, to: Size, limit: TieCount, is_curve: Bool } where from < to

// A row's check covers more ties than may fail in a row, so it needs one that hasn't.
pub fn Check.needed(self) -> Size {
  if @rule == :row { 1 } else { @limit }
}

// A worn tie breaks up a row of failed ones, but it doesn't count as sound.
pub fn Rule.accepts(self, tie: Tie) -> Bool {
  if self == :row { tie.condition != :failed } else { tie.condition == :sound }
}

pub fn Check.good_ties(self, ties: [Tie]) -> Int {
  require @to <= ties.size
  claim @rule == :row or result == ties[@from..@to].count(tie => tie.condition == :sound)

  ties[@from..@to].count(tie => @rule.accepts(tie))
}

pub fn Check.passes(self, ties: [Tie]) -> Bool {
  require @to <= ties.size

  @good_ties(ties) >= @needed()
}

// Every check that this track has to pass. Those of one rule come together, in walking order.
pub fn all_checks(ties: [Tie], limits: Limits) -> List<Check> {
  claim fit(result, ties)

  checks_of(:row, ties, limits)
    + checks_of(:stretch, ties, limits)
    + checks_of(:joint, ties, limits)
}

// The checks that these ties don't pass.
pub fn breaches(checks: [Check], ties: [Tie]) -> List<Check> {
  proved require fit(checks, ties)
  claim fit(result, ties)
  claim every check in checks { check.passes(ties) or result.has(check) }
  claim every check in result { checks.has(check) and not check.passes(ties) }

  checks.filter(check => not check.passes(ties))
}

pub spec fn fit(checks: [Check], ties: [Tie]) -> Bool {
  every check in checks { check.to <= ties.size }
}

fn checks_of(rule: Rule, ties: [Tie], limits: Limits) -> List<Check> {
  claim fit(result, ties)
  claim every at in 0..ties.size {
    if check_at(rule, ties, limits, at) is some(check) { result.has(check) }
  }

  claim every at in 0..ties.size {
    if rule == :row and row_off_curve(ties, limits, at) is some(check) { result.has(check) }
  }

  claim every check in result {
    any at in 0..ties.size {
      check_at(rule, ties, limits, at) == check or row_off_curve(ties, limits, at) == check
    }
  }

  var checks = List<Check>()
  for at in 0..ties.size {
    if check_at(rule, ties, limits, at) is some(check) { checks.push(check) }
    if rule == :row and row_off_curve(ties, limits, at) is some(check) { checks.push(check) }
  }

  checks
}

pub fn check_at(rule: Rule, ties: [Tie], limits: Limits, at: Size) -> Check? {
  require at < ties.size
  claim if result is some(check) { check.to <= ties.size }

  match rule {
    :row => row_from(ties, limits, at)
    :stretch => stretch_from(ties, limits, at)
    :joint => joint_at(ties, limits, at)
  }
}

fn touches_curve(ties: [Tie], from: Size, to: Size) -> Bool {
  require from <= to <= ties.size
  claim result == any at in from..to { ties[at].is_curve }

  ties[from..to].any(tie => tie.is_curve)
}

// The shortest range from this tie that's too long for a failed row. If three are allowed on
// straight track, that's four ties, unless it reaches a curve sooner.
fn row_from(ties: [Tie], limits: Limits, from: Size) -> Check? {
  require from < ties.size

  straight_end = min(from + limits.straight.failed_in_row + 1, ties.size)
  before_curve = ties[from..straight_end].find_where(tie => tie.is_curve)
  is_curve = before_curve is not none
  limit = limits.standard(is_curve).failed_in_row
  to = from + max(limit, before_curve else 0) + 1
  if to > ties.size { return none }
  Check { rule: :row, from, to, limit, is_curve }
}

// The range from the end of a curve to a tie a little beyond it, which `row_from` stops short of.
// This matters when the ties between are locked, since the row is then cut as short as it can be.
pub fn row_off_curve(ties: [Tie], limits: Limits, last: Size) -> Check? {
  require last < ties.size
  claim if result is some(check) { check.to <= ties.size }

  earliest = max(last - limits.straight.failed_in_row, 0)
  from = earliest + (try ties[earliest..last + 1].find_last_where(tie => tie.is_curve))
  limit = limits.standard(true).failed_in_row
  if last - from <= limit { return none }
  Check { rule: :row, from, to: last + 1, limit, is_curve: true }
}

// A track that's shorter than a stretch is checked whole, since nobody has seen the ties beyond it.
fn stretch_from(ties: [Tie], limits: Limits, from: Size) -> Check? {
  require from < ties.size

  to = from + min(limits.stretch, ties.size)
  if to > ties.size { return none }
  is_curve = touches_curve(ties, from, to)
  Check { rule: :stretch, from, to, limit: limits.standard(is_curve).sound_in_stretch, is_curve }
}

fn joint_at(ties: [Tie], limits: Limits, at: Size) -> Check? {
  require at < ties.size

  if not ties[at].has_joint { return none }
  from = max(at - limits.joint_reach, 0)
  to = min(at + limits.joint_reach + 1, ties.size)
  is_curve = touches_curve(ties, from, to)
  Check { rule: :joint, from, to, limit: limits.standard(is_curve).sound_at_joint, is_curve }
}
