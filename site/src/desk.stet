// The survey that's open, and what follows from it.
import storage
import ./rules/report { report_for }
import ./rules/sample { sample_survey }
import ./rules/track { runs_of }

live saved = storage.slot("survey", sample_survey())

pub live survey = @saved.value
pub live report = report_for(@survey)
pub live curves = runs_of(@survey.ties, tie => tie.is_curve)
