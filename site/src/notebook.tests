import ./batches { aged }
import ./point { Point }

fn Notebook.follow(edit self, edit starter: Starter, ticks: Int, hours: F64 = 0.0) {
  for _ in 0..ticks {
    starter.step(hours / F64(ticks))
    @watch(starter)
  }
}

test "a prod is a bounce or a cave-in, depending on the batch" {
  (hours, deed) = each((3, Deed.bounce), (16, Deed.cave_in))
  var starter = aged(hours), notebook = Notebook()
  starter.hand.press()
  starter.hand.release()
  notebook.follow(edit starter, 400)
  expect [Deed.bounce, Deed.cave_in, Deed.knock_back].filter(it => notebook.done.has(it)) == [deed]
}

test "a batch that's left alone only lifts its lid and spills" {
  var starter = aged(0), notebook = Notebook()
  notebook.follow(edit starter, 1800, hours: 24.0)
  expect notebook.done == Set.of([Deed.lift, Deed.spill])
}

test "a thump only counts if it breaks enough walls" {
  (hours, counts) = each((3, false), (7, true))
  var starter = aged(hours), notebook = Notebook()
  starter.thump()
  notebook.follow(edit starter, 60)
  expect notebook.done.has(:rattle) == counts
}

test "stirring counts, unless it was a feed that took the gas away" {
  is_fed = each(false, true)
  var starter = aged(6), notebook = Notebook()
  starter.hand.tool = :spoon
  starter.hand.press()
  for moment in 0..480 {
    starter.hand.aim_at(Point(0.0, -170.0) + Point.toward(F64(moment) / 12.0) * 100.0)
    notebook.follow(edit starter, 1)
    if is_fed and moment == 60 { starter.feed(:white) }
  }

  starter.hand.release()
  notebook.follow(edit starter, 60)
  expect notebook.done.has(:knock_back) != is_fed
}
