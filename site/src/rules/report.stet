// All that the page works out from a survey. The views only draw this.
import ./bundles { Drop, is_ascending, is_unlocked, place_drops, supplies }
import ./checks { all_checks, breaches }
import ./cover { is_within, tally }
import ./favor
import ./findings { Finding, gather, holds, includes, sums_up }
import ./plan { choose, does_the_job, is_allowed, is_exhausted, renewed }
import ./spares { may_be_extra, only_adds, takes_the_best, with_extras }
import ./survey { Survey }
import ./track { Tie }

pub data Report {
  findings: List<Finding>,
  // These are the picks that the pins and the limits call for. Any others are extras.
  required: List<Bool>,
  picks: List<Bool>,
  // The places of the picked ties, in walking order.
  list: List<Size>,
  after: List<Tie>,
  // What's still in breach after the work.
  unmet: List<Finding>,
  drops: List<Drop>,
}

pub fn Report.is_extra(self, at: Size) -> Bool { @picks[at] and not @required[at] }

pub fn report_for(survey: Survey) -> Report {
  spec track_checks = all_checks(survey.ties, survey.limits)

  // Every breach is in a finding. No finding is wider than its breaches, and each has the true
  // count of its worst one.
  claim sums_up(result.findings, breaches(track_checks, survey.ties), survey.ties)
  claim sums_up(result.unmet, breaches(track_checks, result.after), result.after)

  // The work clears each limit, or else it's named. None is named while more could be done for it.
  // `sums_up` covers some of this, but it's the brief's main promise, so it's spelled out.
  claim does_the_job(result.picks, survey.ties, track_checks)
  claim result.after == renewed(survey.ties, result.picks)
  claim every check in track_checks { check.passes(result.after) or includes(result.unmet, check) }
  claim every finding in result.unmet {
    track_checks.has(finding.worst)
      and holds(finding, finding.worst)
      and not finding.worst.passes(result.after)
      and is_exhausted(result.picks, survey.ties, finding.worst)
  }

  // No limit or pin depends on an extra.
  claim does_the_job(result.required, survey.ties, track_checks)
  claim is_within(result.required, result.picks)

  // An extra is a failed tie, and there are none unless spares are used.
  claim every at, tie in survey.ties {
    if result.is_extra(at) { survey.uses_spares and tie.condition == :failed }
  }

  // The list has just the picked ties. Extras aside, no shorter one would do.
  claim is_list_of(result.list, result.picks)
  claim every rival: List<Bool> {
    if does_the_job(rival, survey.ties, track_checks) {
      result.required.count(it => it) <= rival.count(it => it)
    }
  }

  // The bundles hold enough.
  claim supplies(result.drops, result.list, survey.bundle_size, survey.carry())
  claim result.drops.size * survey.bundle_size >= result.list.size

  // None is dropped beyond the end of the track, or at a locked tie.
  claim every drop in result.drops { is_unlocked(survey.ties, drop.at) }

  // No survey causes a panic, unless it's in the two searches that are only tested.
  claim never panics except [
    favor.gaps_of,
    favor.raise_until_paired,
    favor.search_from,
    favor.pair_up,
    bundles.best_cuts,
    bundles.total_carry,
  ]

  checks = all_checks(survey.ties, survey.limits)
  required = choose(survey.ties, checks)
  drops = drops_for(survey, required)
  list = drops.flat_map(drop => drop.serves)
  picks = picks_of(list, survey.ties.size)
  proof plan.more_does_the_job(required, picks, survey.ties, checks)
  after = renewed(survey.ties, picks)
  findings = gather(breaches(checks, survey.ties), survey.ties)
  unmet = gather(breaches(checks, after), after)
  Report { findings, required, picks, list, after, unmet, drops }
}

// The bundles are placed before any thought is given to their spares.
pub fn drops_for(survey: Survey, required: [Bool]) -> List<Drop> {
  proved require is_allowed(required, survey.ties)
  spec list = result.flat_map(drop => drop.serves)
  claim is_ascending(list) and supplies(result, list, survey.bundle_size, survey.carry())
  claim result.size * survey.bundle_size >= list.size
  claim every drop in result { is_unlocked(survey.ties, drop.at) }
  claim every at in 0..required.size {
    if required[at] { list.has(at) }
  }

  claim every at in list {
    at < required.size
      and (required[at] or (survey.uses_spares and may_be_extra(survey.ties, required, at)))
  }

  spec plain = place_drops(places_of(required), survey.ties, survey.bundle_size, survey.carry())
  claim result.size == plain.size and (survey.uses_spares or result == plain)
  claim every index in 0..plain.size {
    only_adds(result[index], plain[index], survey.ties, required)
  }

  claim if survey.uses_spares {
    takes_the_best(result, plain, survey.ties, required, survey.bundle_size, survey.carry())
  }

  placed = place_drops(places_of(required), survey.ties, survey.bundle_size, survey.carry())
  if not survey.uses_spares { return placed }
  proof bundles.order_is_the_lists(placed)
  filled = with_extras(placed, survey.ties, required, survey.bundle_size, survey.carry())
  proof bundles.order_is_the_lists(filled)
  filled
}

spec fn is_list_of(list: [Size], picks: [Bool]) -> Bool {
  is_ascending(list)
    and (every at in list { at < picks.size and picks[at] })
    and (every at in 0..picks.size {
      if picks[at] { list.has(at) }
    })
}

fn places_of(picks: [Bool]) -> List<Size> {
  claim is_list_of(result, picks) and result.size == tally(picks, 0, picks.size)

  var list = List<Size>()
  for at, is_picked in picks {
    if is_picked { list.push(at) }
  }

  list
}

fn picks_of(list: [Size], length: Size) -> List<Bool> {
  proved require is_ascending(list) and every at in list { at < length }
  claim result.size == length and is_list_of(list, result)

  var picks = List.filled(length, false)
  for at in list { picks[at] = true }
  picks
}
