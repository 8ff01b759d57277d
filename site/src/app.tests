// What has to hold of every control on the page. The page's other tests are in page_tests/.
import test_tabs { BrowserTab, css, wait }
import ./page_tests/helpers { figure, finish_pouring, middle, number, open_kitchen, point_at, skip }

with test_tabs

// These are read from the page, so that one that's added later is tested too.
fn controls_of(tab: BrowserTab) -> List<Text> {
  worded = "button:not(.loaves *), summary"
  found = tab.texts(css(worded)).map(text => css(worded, text: text))
  expect found.size >= 17
  found
    + List.filled_by(tab.count(css(".loaves button")), i => css(".loaves > :nth-child({i + 1})"))
}

test "every control keeps the focus when it's pressed, and when a feed begins under it" {
  set_time_limit(5m)
  tab = open_kitchen()

  // This puts a loaf on the shelf.
  tab.click("Bake")
  tab.click("Close")
  for control in controls_of(tab) {
    tab.reload()
    tab.focus(control)
    for key in ["enter", "space", "f"] {
      tab.press(key)
      wait(100ms)
      expect tab.is_focused(control)
    }
  }
}

data Count { made: Int = 0, escaped: Int = 0 }

fn Count.expect_no_fall(edit self, tab: BrowserTab) {
  now = Count { made: number(tab, "Gas made"), escaped: number(tab, "Escaped") }
  expect now.made >= @made and now.escaped >= @escaped
  self = now
}

test "the settings leave the jar as it was, and the speeds only move it on" {
  set_time_limit(5m)
  tab = open_kitchen()
  skip(tab, 3)
  wait(2s)
  made = number(tab, "Gas made")
  for label in ["Cool", "Mild", "Warm", "White", "Wholemeal", "Rye", "Prod", "Stir", "Sound"] {
    tab.click(label)
    wait(100ms)
    expect figure(tab, "Since fed") == "6h 00m" and number(tab, "Gas made") == made
  }

  var count = Count { made, escaped: number(tab, "Escaped") }
  for (label, time) in [("Slow", "6h 09m"), ("Fast", "6h 33m"), ("Race", "7h 33m")] {
    tab.click(label)
    count.expect_no_fall(tab)
    wait(1s)
    count.expect_no_fall(tab)
    expect figure(tab, "Since fed") == time
  }
}

type Input =
  | button(Text)
  | key(Text)
  | point_at(x: F64, y: F64)
  | pointer_down
  | pointer_up
  | finger_down
  | cancel_touch
  | hide

fn give(tab: BrowserTab, input: Input) {
  match input {
    :button(target) => tab.press_in(target, "enter")
    :key(key) => tab.press_in(css(".jar"), key)
    :point_at(x, y) => point_at(tab, x, y)
    :pointer_down => tab.pointer_down()
    :pointer_up => tab.pointer_up()
    :finger_down => tab.finger_down(css(".jar"), middle(tab), 500.0)
    :cancel_touch => tab.cancel_touch()
    :hide => {
      tab.hide()
      tab.show()
    }
  }
}

fn inputs_of(tab: BrowserTab) -> List<Input> {
  var inputs = controls_of(tab).map(control => Input.button(control))

  // Bake or the shelf has left a loaf open.
  inputs.push(:button("Close"))
  for command in commands { inputs.push(:key(command.keys)) }
  for key in ["left", "right", "up", "down", "space"] { inputs.push(:key(key)) }

  // These press the jar, and then the counter.
  inputs.extend([:point_at(0.0, -150.0), :pointer_down, :point_at(60.0, -100.0), :pointer_up])
  inputs.extend([:point_at(-220.0, 10.0), :pointer_down, :pointer_up])
  inputs.extend([:finger_down, :cancel_touch, :hide])
  inputs
}

test "no control, key or gesture lowers the gas made or escaped, before, in or after a pour" {
  set_time_limit(5m)
  tab = open_kitchen(has_touch: true)
  var count = Count {}
  for (is_pouring, flour) in [(false, "White"), (true, "Wholemeal"), (false, "Rye")] {
    // This puts the count well ahead of a new jar's, and of the one that was last thrown away.
    skip(tab, 2)
    count.expect_no_fall(tab)
    for input in inputs_of(tab) {
      if is_pouring { tab.press("f") } else { finish_pouring(tab) }
      count.expect_no_fall(tab)
      give(tab, input)
      wait(50ms)
      count.expect_no_fall(tab)
    }

    finish_pouring(tab)
    tab.click(flour)
    tab.click("Feed")
    finish_pouring(tab)
    count.expect_no_fall(tab)
  }
}
