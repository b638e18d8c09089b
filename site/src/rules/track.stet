// A track is a list of ties, in the order that they were walked. Code counts them from 0, and a
// range such as `from..to` leaves out `to`. People count them from 1.
import json { Json }

pub table Condition | label: Str {
  sound             | "Sound"
  worn              | "Worn"
  failed            | "Failed"
}

pub Condition is Json

pub data Tie {
  condition: Condition = :sound,
  is_curve: Bool = false,
  has_joint: Bool = false,
  // A locked tie can't be replaced in this job, as when it's under a road crossing.
  is_locked: Bool = false,
  // A pinned tie is to be replaced, whether or not a limit calls for it.
  is_pinned: Bool = false,
} where not is_pinned or (condition != :sound and not is_locked)

pub Tie is Json

pub fn Tie.is_replaceable(self) -> Bool { @condition != :sound and not @is_locked }

// A sound tie has no need of a pin.
pub fn Tie.made_sound(self) -> Tie { Tie { ..self, condition: :sound, is_pinned: false } }

// The unbroken ranges of ties that pass a test, such as a track's curves.
pub fn runs_of(ties: [Tie], is_in: fn(Tie) -> Bool) -> List<(Size, Size)> {
  claim every at, tie in ties {
    is_in(tie) == any run in result { run.0 <= at < run.1 }
  }

  claim every run in result { run.0 < run.1 <= ties.size }

  var runs = List<(Size, Size)>()
  for at, tie in ties {
    if not is_in(tie) { continue }
    if runs.last() is some((from, to)) and to == at {
      runs[runs.size - 1] = (from, at + 1)
    } else {
      runs.push((at, at + 1))
    }
  }

  runs
}
