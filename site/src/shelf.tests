import ./batches { loaf_of }
import ./culture { Age }

test "the shelf has the last five and the earliest of the best, and reads back as it was saved" (
  bakes: List<(Bool, u8)>,
) {
  var shelf = Shelf(), baked = List<Loaf>()
  for i, (is_ripe, size) in bakes {
    // There are few sizes, so that ties are common. The hours tell the loaves apart.
    age = if is_ripe { Age.ripe } else { Age.lively }
    baked.push(loaf_of(age, 11_000 + 1000 * Int(size % 4), 2000, hours: F64(i) / 3.0))
    shelf.add(baked[i])
  }

  prizes = baked.filter(loaf => loaf.age == :ripe and loaf.holes.sum() >= 12_000)
  expect shelf.best == prizes.sorted_by(loaf => -loaf.holes.sum()).first()
  expect shelf.recent == baked.reversed()[..min(5, baked.size)]
  expect json.try_decode<Shelf>(json.encode(shelf)) == shelf
}

fn saved(holes: Str, hours: Str = "3") -> Text {
  `{"flour":"rye","age":"young","hours":` + hours + `,"holes":[` + holes + "]}"
}

fn is_read(recent: Str, best: Str = "null") -> Bool {
  json.try_decode<Shelf>(`{"recent":[` + recent + `],"best":` + best + "}") is not none
}

test "a shelf that no baking could have filled isn't read" {
  brick = saved("5,7")
  expect is_read(brick) and is_read(saved(""))
  expect not is_read(brick, best: brick)
  expect not is_read(List.filled(6, brick).join(","))
  expect not is_read(saved("5", hours: "-1"))
  for holes in ["0", "-5", "1.5", "9223372036854775807,1", "1,".repeat(850) + "1"] {
    expect not is_read(saved(holes))
  }
}
