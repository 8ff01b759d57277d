import ./batches { aged, click, leave }
import ./culture { Warmth }

test "the words follow a batch through its day" {
  var starter = aged(0), moods = List<Mood>()
  for hours in [1, 2, 3, 3, 1, 3, 11] {
    leave(edit starter, hours)
    moods.push(of(starter))
  }

  expect moods == [:waking, :springy, :lively, :lifting, :ripe_and_lifting, :fragile, :spent]
}

test "a lid that the hand has opened isn't being lifted by the paste" {
  var starter = aged(5)
  click(edit starter)
  for _ in 0..400 {
    starter.step(0.0)
    expect of(starter) != :lifting
  }
}

test "the warmth changes the words only for a lively batch in a cool kitchen" {
  var starter = aged(0)
  for hours in [1, 2, 3, 3, 1, 3, 11] {
    starter.warmth = :mild
    leave(edit starter, hours)
    usual = of(starter)
    for warmth in Warmth.all {
      starter.warmth = warmth
      expect of(starter) == if usual == :lively and warmth == :cool { :sluggish } else { usual }
    }
  }
}
