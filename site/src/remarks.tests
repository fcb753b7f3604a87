// The sentence about an atom or a hole, beside all else that the line under the chamber says.
import test_tabs { BrowserTab, becomes_true }
import ./player { caption, fire, open_game, open_puzzle, touch, verdict }
import ./samples { push }
import ./shot { Shot }

with test_tabs

const about_the_middle = "This atom has 6 neighbors, with none out of line."
const no_hint = "None of the shots that were tried helps. Undo, or shake things up with a hard one."

fn await_hint(tab: BrowserTab) {
  expect becomes_true(30s, () => tab.attribute("Hint", "aria-busy") != "true")
}

fn get_hint(tab: BrowserTab) {
  tab.press("h")
  await_hint(tab)
}

// No hint is found from here.
fn get_stuck(tab: BrowserTab) {
  open_puzzle(tab, 3)
  for (bearing, speed) in [(220, 7), (2, 2), (264, 2)] {
    fire(tab, Shot { bearing, offset: 0, speed })
  }
}

test "N says why a hole is pink after a hint, whether or not that found a shot" {
  set_time_limit(120s)
  tab = open_game()
  get_hint(tab)
  tab.press("n")
  expect caption(tab).starts_with("This is a hole, with 4 atoms around it.")

  get_stuck(tab)
  get_hint(tab)
  tab.press("n")
  expect caption(tab).starts_with("This is a hole, with 6 atoms around it.")
  tab.press("escape")
  expect caption(tab) == no_hint
}

test "a tap says why an atom is blue in a solved puzzle, and the verdict stays" {
  tab = open_game()
  open_puzzle(tab, 4)
  fire(tab, push)
  touch(tab, 0.0, 0.0)
  tab.finger_up()
  expect caption(tab) == about_the_middle
  expect verdict(tab) == ["Flawless in 1 shot! Par is 2."] and tab.is_visible("Next puzzle")
}
