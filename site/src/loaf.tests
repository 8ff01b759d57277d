import ./batches { loaf_of }

test "the verdict turns just at each of its edges" {
  (age, gas, largest, verdict) = each(
    (Age.ripe, 0, 1, Verdict.brick),
    (Age.ripe, 2999, 2999, Verdict.brick),
    (Age.ripe, 2999, 500, Verdict.brick),
    (Age.ripe, 3000, 500, Verdict.dense),
    (Age.ripe, 7999, 500, Verdict.dense),
    (Age.ripe, 8000, 500, Verdict.good),
    (Age.ripe, 11_999, 500, Verdict.good),
    (Age.ripe, 12_000, 500, Verdict.prize),
    (Age.ripe, 15_000, 3000, Verdict.mouse_hole),
    (Age.ripe, 15_000, 2999, Verdict.prize),
    (Age.lively, 14_000, 1000, Verdict.good),
    (Age.young, 3000, 600, Verdict.mouse_hole),
    (Age.sour, 2999, 500, Verdict.brick),
    (Age.sour, 3000, 3000, Verdict.pancake),
    (Age.sour, 15_000, 500, Verdict.pancake),
  )

  loaf = loaf_of(age, gas, largest)
  expect (loaf.gas(), loaf.largest_hole(), loaf.verdict()) == (gas, min(gas, largest), verdict)
}
