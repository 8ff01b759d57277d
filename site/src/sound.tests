import browser
import tasks
import test_tabs { BrowserTab, css, open_blank_tab }

// A browser that won't resume yet leaves the request unanswered.
type StubbornSpeaker {}

StubbornSpeaker is Speaker {
  fn resume(self, _context: AudioContext) -> Speaker.resume {
    _ = tasks.sleep(1h)
    :refused
  }
}

with test_tabs, Speaker = StubbornSpeaker {}

// A screen reader's click may come with no pointer, and a drag ends with no click.
type Gesture = click | bare_click | tap | drag | letter | arrow

fn is_woken_by(tab: BrowserTab, gesture: Gesture) -> Bool {
  before = Speaker.resume.calls.size
  match gesture {
    :click => tab.click("Pause")
    :bare_click => tab.fire_event(css("main"), "click")
    :tap => tab.tap("Thump")
    :drag => {
      tab.finger_down(css("canvas"), 200.0, 300.0)
      tab.finger_move(css("canvas"), 300.0, 300.0)
      tab.finger_up()
    }
    :letter => tab.press("x")
    :arrow => tab.press_in(css("canvas"), "left")
  }

  Speaker.resume.calls.size > before
}

test "every click, tap or key asks for the sound to resume, unless it's muted" {
  set_time_limit(5m)
  tab = open_blank_tab()
  tab.add_touch_screen()
  tab.visit("/")
  tab.click("Pause")
  expect Gesture.all.filter(gesture => not is_woken_by(tab, gesture)) == []

  tab.click("Sound")
  expect Gesture.all.filter(gesture => is_woken_by(tab, gesture)) == []

  before = Speaker.resume.calls.size
  if each(false, true) { tab.press_in("Sound", "enter") } else { tab.click("Sound") }
  expect Speaker.resume.calls.size > before
}
