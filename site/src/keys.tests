import test_tabs
import ./player { caption, open_game }

with test_tabs

test "the keyboard can ask why a spot is pink" {
  tab = open_game()
  tab.press("n")
  expect caption(tab).starts_with("This is a hole, with 4 atoms around it.")
}
