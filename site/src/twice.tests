// Presses that come in pairs: double clicks, double taps and two fingers.
import test_tabs
import ./maker { make_from }
import ./player { goals, open_puzzle, touch }

with test_tabs

const moth_eaten: List<Text> = ["4 holes to fill", "No seams", "57 of 61 atoms"]

test "a double click on Replace it leaves an exact copy" {
  tab = make_from(9)
  open_puzzle(tab, 6)
  tab.click("Make a puzzle")
  tab.double_click("Replace it")
  expect goals(tab) == moth_eaten and tab.is_disabled("Undo")
}

test "a touch with two fingers edits nothing" {
  tab = make_from(6)
  touch(tab, 2.0, 0.0)
  touch(tab, 0.0, 0.0, finger: 2)
  for finger in [2, 1] { tab.finger_up(finger: finger) }
  expect goals(tab) == moth_eaten
}
