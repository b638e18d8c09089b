// What a press is meant as, going by how it moves. Distances are in pixels from where it began.

// A finger's is `unknown` until it has moved or lifted. A `scroll` is for the view, and not a tie.
pub type Gesture = unknown | click | drag | scroll

// A click may tremble this far, and a tap may wobble this far.
const tremble = 3.0
const wobble = 10.0

// Chromium lets a finger go this far before it settles whether to scroll.
const run_up = 15.0

// As in the browser, it's the way that a finger sets off that counts, and not where it ends up.
pub fn Gesture.after_finger(self, across: F64, down: F64, has_lifted: Bool) -> Gesture {
  // A finger that has begun to scroll never paints, wherever it goes next.
  claim if self != :unknown { result == self }
  claim if self == :unknown and result == :drag { across.abs() > down.abs() }

  if self != :unknown { return self }
  distance = (across * across + down * down).sqrt()
  if not has_lifted and distance <= run_up { return :unknown }
  if distance <= wobble { :click } else if across.abs() > down.abs() { :drag } else { :scroll }
}

expect Gesture.unknown.after_finger(12.0, 0.0, false) == :unknown
expect Gesture.unknown.after_finger(-12.0, 0.0, true) == :drag
expect Gesture.unknown.after_finger(0.0, 12.0, true) == :scroll
expect Gesture.unknown.after_finger(6.0, -8.0, true) == :click
expect Gesture.unknown.after_finger(20.0, -20.0, false) == :scroll

// Only the mouse's own movement makes a drag, so a click stays one if the page moves under it.
pub fn Gesture.after_mouse(self, across: F64, down: F64) -> Gesture {
  if self == :click and max(across.abs(), down.abs()) > tremble { :drag } else { self }
}

expect Gesture.click.after_mouse(3.0, -3.0) == :click
expect Gesture.click.after_mouse(0.0, -4.0) == :drag and Gesture.drag.after_mouse(0.0, 0.0) == :drag
