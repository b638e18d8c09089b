// What may be said of a survey as a whole.
import ./findings { Finding }
import ./survey { Survey }

pub type Verdict = clear | clear_so_far | in_breach

pub fn verdict_on(survey: Survey, findings: [Finding]) -> Verdict {
  claim (result == :clear) == (findings.is_empty() and survey.entered() == survey.ties.size)
  claim (result == :in_breach) == (findings.size > 0)

  if not findings.is_empty() { return :in_breach }
  if survey.ties_to_enter > 0 { :clear_so_far } else { :clear }
}

// The sentence that names the ties that aren't entered, if there are any.
pub fn notice_for(survey: Survey) -> Text? {
  claim (result is none) == (survey.entered() == survey.ties.size)

  (first, last) = (survey.entered() + 1, survey.ties.size)
  match survey.ties_to_enter {
    0 => none
    1 => "Tie {last} isn't entered yet, and is counted as sound."
    else => "Ties {first}–{last} aren't entered yet, and are counted as sound."
  }
}
