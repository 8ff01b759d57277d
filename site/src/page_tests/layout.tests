// How the page fits windows of every shape.
import test_tabs { BrowserTab, css }
import ./helpers { open_kitchen }

with test_tabs

test "the page fits a small phone" {
  set_time_limit(5m)
  tab = open_kitchen()
  tab.resize(340, 640)
  expect not tab.overflows_horizontally(css("html"))
  expect tab.bounding_boxes(css(".tools button"))
    .all(box => box.x >= 0.0 and box.x + box.width <= 340.0)
}

test "the tools fit a phone that's on its side" {
  set_time_limit(5m)
  tab = open_kitchen()
  tab.resize(667, 375)
  stage = tab.bounding_box(css(".stage"))
  expect tab.bounding_boxes(css(".tools button"))
    .all(box => box.x >= 0.0 and box.x + box.width <= stage.width)
}

// Whether these elements sit side by side inside another, with none overlapping the next.
fn are_in_a_row(tab: BrowserTab, selector: Literal, within: Literal) -> Bool {
  frame = tab.bounding_box(css(within))
  var edge = frame.x
  for box in tab.bounding_boxes(css(selector)) {
    if box.x < edge - 0.5 { return false }
    edge = box.x + box.width
  }

  edge <= frame.x + frame.width + 0.5
}

test "in a window of any shape, no control is cut off or covered" {
  set_time_limit(5m)
  tab = open_kitchen()

  // The spoon has the longer hint.
  tab.click("Stir")
  var misfits = List<(Int, Int)>()
  for height in [320, 600, 1000] {
    for width in 320..=920 by 20 {
      tab.resize(width, height)
      fits = are_in_a_row(tab, ".tools button", ".stage")
        and are_in_a_row(tab, ".hint, .sound", ".stage")
        and not tab.overflows_horizontally(css(".panel"))
        and not tab.overflows_horizontally(css("html"))
      if not fits { misfits.push((width, height)) }
    }
  }

  expect misfits == []
}

test "the pointer reaches all of the picture that isn't next to a button" {
  set_time_limit(5m)
  tab = open_kitchen()
  (width, height) = each((900, 700), (667, 375))
  tab.resize(width, height)
  canvas = tab.bounding_box(css(".jar"))
  buttons = tab.bounding_boxes(css(".stage button"))
  var reached = 0
  for row in 0..12 {
    for column in 0..8 {
      (x, y) = (canvas.width * (F64(column) + 0.2) / 8.0, canvas.height * (F64(row) + 0.5) / 12.0)
      is_by_a_button = buttons.any(box => {
        -16.0 < x - box.x < box.width + 16.0 and -16.0 < y - box.y < box.height + 16.0
      })

      if is_by_a_button { continue }

      // This step fails if anything else is in the way.
      tab.point_at(css(".jar"), x, y)
      reached += 1
    }
  }

  expect reached > 70
}

test "in a window of any shape, an open loaf is in sight and leaves the controls free" {
  set_time_limit(5m)
  tab = open_kitchen()
  tab.click("Pause")
  tab.click("Bake")
  for height in [320, 568, 1000] {
    for width in [320, 400, 640, 700, 900, 1100, 1600] {
      tab.resize(width, height)
      (board, stage) = (tab.bounding_box(css(".board")), tab.bounding_box(css(".stage")))
      expect board.x >= 0.0 and board.x + board.width <= stage.width and board.y >= stage.y
      expect not tab.bounding_boxes(css(".tools button")).any(box => box.overlaps(board))
      expect not tab.overflows_horizontally(css("html, .board, .board .figures div"))
      expect tab.bounding_box(css(".board canvas")).height >= 80.0

      // These steps fail if anything else is in the way.
      for label in ["Sound", "Close"] { tab.hover(label) }
    }
  }
}
