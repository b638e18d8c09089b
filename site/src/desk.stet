// The survey as it's drawn, and all that follows from it. A view reads these, and changes the
// survey through edits.stet.
import ./hold
import ./rules/report { report_for }
import ./rules/track { runs_of }
import ./rules/verdict { notice_for, verdict_on }
import ./stroke

// This has any stroke that's being drawn.
pub live survey = if stroke.in_progress is some(drawn) {
  hold.snapshot.survey.painted(drawn)
} else {
  hold.snapshot.survey
}

pub live report = report_for(@survey)
pub live extra_count = @report.list.count(at => @report.is_extra(at))
pub live curves = runs_of(@survey.ties, tie => tie.is_curve)

// These count a stroke's ties as entered only once it ends. If the notice went sooner, the track
// would move up under the pointer.
pub live notice = notice_for(hold.snapshot.survey)
pub live verdict_as_found = verdict_on(hold.snapshot.survey, @report.findings)
pub live verdict_after_work = verdict_on(hold.snapshot.survey, @report.unmet)

pub live is_unreadable = hold.snapshot.is_unreadable
pub live is_unsaved = hold.snapshot.is_unsaved
