test "a pour deflates for its first 1.5 seconds, levels for its last 0.9, and ends just once" {
  var pour = Pour.begun(), ticks = List<Pour>()
  while pour.is_under_way() {
    ticks.push(pour)
    pour.pass_a_tick()
  }

  // Rounding leaves a sliver of each time over, which takes one more tick.
  expect ticks.size == 205
  for i, now in ticks {
    stages = (now.deflating_left() is not none, now.is_leveling(), now.is_in_last_tick())
    expect (i, stages) == (i, (i <= 90, i > 150, i == 204))
  }

  expect pour == Pour.over()
  expect pour.deflating_left() is none and not pour.is_leveling() and not pour.is_in_last_tick()
}
