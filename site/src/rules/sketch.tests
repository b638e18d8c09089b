// Helpers that let a test draw a track as text.
import ./limits { Limits, Standard }
import ./track { Condition, Tie }

// In `conditions`, "." is sound, "w" is worn and "F" is failed. The other lines mark a tie with any
// character but a space.
pub fn sketch(
  conditions: Str,
  curves: Str = "",
  joints: Str = "",
  locks: Str = "",
  pins: Str = "",
) -> List<Tie> {
  List.filled_by(conditions.size, at => Tie {
    condition: condition_of(conditions[at]),
    is_curve: is_marked(curves, at),
    has_joint: is_marked(joints, at),
    is_locked: is_marked(locks, at),
    is_pinned: is_marked(pins, at),
  })
}

table condition_of(letter: u8) -> Condition {
  'F'  => :failed
  'w'  => :worn
  else => :sound
}

fn is_marked(line: Str, at: Size) -> Bool { at < line.size and line[at] != ' ' }

// These are small enough to work out by hand.
pub const small_limits = Limits {
  straight: Standard { failed_in_row: 2, sound_in_stretch: 2, sound_at_joint: 1 },
  curve: Standard { failed_in_row: 1, sound_in_stretch: 3, sound_at_joint: 2 },
  stretch: 6,
  joint_reach: 1,
}
