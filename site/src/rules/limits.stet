// The limits that a railroad sets for its ties.
import json { Json }
import ./numbers { Between }

pub type TieCount = Between<0, 200>
pub type StretchLength = Between<1, 200>

// The values that differ between straight track and curves.
pub data Standard { failed_in_row: TieCount, sound_in_stretch: TieCount, sound_at_joint: TieCount }

pub Standard is Json

pub data Limits {
  straight: Standard = Standard { failed_in_row: 3, sound_in_stretch: 12, sound_at_joint: 1 },
  curve: Standard = Standard { failed_in_row: 2, sound_in_stretch: 14, sound_at_joint: 2 },
  stretch: StretchLength = 24,
  // A joint rests on its own tie, and on this many at each side of it.
  joint_reach: TieCount = 1,
}

pub Limits is Json

// The values in force. A curve is never held to less than straight track, whatever was entered.
pub fn Limits.standard(self, is_curve: Bool) -> Standard {
  claim if not is_curve { result == @straight }
  claim is_as_strict(result, @straight)
  claim if is_curve { is_as_strict(result, @curve) }
  claim if is_curve and is_as_strict(@curve, @straight) { result == @curve }

  // No value is made up, so the track is never held to more than was entered.
  claim result.failed_in_row == @straight.failed_in_row
    or result.failed_in_row == @curve.failed_in_row
  claim result.sound_in_stretch == @straight.sound_in_stretch
    or result.sound_in_stretch == @curve.sound_in_stretch
  claim result.sound_at_joint == @straight.sound_at_joint
    or result.sound_at_joint == @curve.sound_at_joint

  if not is_curve { return @straight }
  Standard {
    failed_in_row: min(@curve.failed_in_row, @straight.failed_in_row),
    sound_in_stretch: max(@curve.sound_in_stretch, @straight.sound_in_stretch),
    sound_at_joint: max(@curve.sound_at_joint, @straight.sound_at_joint),
  }
}

spec fn is_as_strict(standard: Standard, other: Standard) -> Bool {
  standard.failed_in_row <= other.failed_in_row
    and standard.sound_in_stretch >= other.sound_in_stretch
    and standard.sound_at_joint >= other.sound_at_joint
}

pub fn Limits.joint_ties(self) -> Int { 2 * @joint_reach + 1 }

// Entries that are allowed, but are probably slips.
pub fn Limits.cautions(self) -> List<Text> {
  strictest = @standard(true)
  var cautions = List<Text>()
  if strictest != @curve {
    cautions.push(
      "A curve value is looser than the straight one, so the straight one is used on curves too."
    )
  }

  if strictest.sound_in_stretch > @stretch {
    cautions.push("A stretch of {@stretch} can't hold {strictest.sound_in_stretch} sound ties.")
  }

  if strictest.sound_at_joint > @joint_ties() {
    cautions.push(
      "A joint can't have {strictest.sound_at_joint} sound ties out of {@joint_ties()}."
    )
  }

  cautions
}
