// Whether it's a bounce, and whether it's a cave-in.
fn Prod.earns(self) -> (Bool, Bool) { (@is_a_bounce(), @is_a_cave_in()) }

const nothing: (Bool, Bool) = (false, false)

test "a prod only counts if both the surface and the gas do as its deed says" {
  bounce = Prod { trapped: 2000, surface: [], dent: 30.0, deepest: 90.0, seconds_out: 0.5 }
  expect bounce.earns() == (true, false)
  expect Prod { ..bounce, dent: 31.0 }.earns() == nothing
  expect Prod { ..bounce, dent: 0.0, deepest: 29.0 }.earns() == nothing
  expect Prod { ..bounce, kept: 0.85 }.earns() == nothing
  expect Prod { ..bounce, age: :lively }.earns() == nothing
  expect Prod { ..bounce, seconds_out: 0.4 }.earns() == nothing

  cave_in = Prod { ..bounce, age: :sour, kept: 0.84 }
  expect cave_in.earns() == (false, true)
  expect Prod { ..cave_in, dent: 29.0 }.earns() == nothing
  expect Prod { ..cave_in, kept: 0.85 }.earns() == nothing
  expect Prod { ..cave_in, trapped: 1999 }.earns() == nothing
  expect Prod { ..cave_in, age: :ripe }.earns() == nothing
  expect Prod { ..cave_in, seconds_out: 0.4 }.earns() == nothing
}
