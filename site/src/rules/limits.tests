test "a curve takes the stricter of each pair of values, when only some of its own are" {
  limits = Limits {
    straight: Standard { failed_in_row: 3, sound_in_stretch: 12, sound_at_joint: 2 },
    curve: Standard { failed_in_row: 5, sound_in_stretch: 14, sound_at_joint: 1 },
  }

  strictest = Standard { failed_in_row: 3, sound_in_stretch: 14, sound_at_joint: 2 }
  expect limits.standard(true) == strictest
  expect Limits { straight: limits.curve, curve: limits.straight }.standard(true) == strictest
}
