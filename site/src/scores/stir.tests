test "a stir takes half of at least 2,000 units, and waits for the spoon to be let go" {
  stir = Stir { trapped: 2000, stirred_out: 1000, has_let_go: true }
  expect stir.is_earned()
  expect not Stir { ..stir, trapped: 1999 }.is_earned()
  expect not Stir { ..stir, trapped: 2001 }.is_earned()
  expect not Stir { ..stir, has_let_go: false }.is_earned()
}
