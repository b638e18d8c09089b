// A track is a list of ties, in the order that they were walked. Code counts them from 0, and a
// range such as `from..to` leaves out `to`. People count them from 1.
import json { Json }

pub table Condition | label: Str {
  sound             | "Sound"
  worn              | "Worn"
  failed            | "Failed"
}

pub Condition is Json

pub data Tie {
  condition: Condition = :sound,
  is_curve: Bool = false,
  has_joint: Bool = false,
  // A locked tie can't be replaced in this job, as when it's under a road crossing.
  is_locked: Bool = false,
}

pub Tie is Json

pub fn Tie.is_replaceable(self) -> Bool { @condition != :sound and not @is_locked }
