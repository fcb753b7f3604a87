import test_tabs { BrowserTab, becomes_true }
import ./player { caption, goals, let_cool, open_game, open_puzzle, readings }

with test_tabs

const ready = "The gun is aimed at a shot that helps. Press Fire."

fn get_hint(tab: BrowserTab) {
  tab.click("Hint")
  expect becomes_true(30s, () => caption(tab) == ready)
}

test "a hint aims the gun, and firing it fills the buried hole" {
  tab = open_game()
  open_puzzle(tab, 4)
  get_hint(tab)
  expect goals(tab)[0] == "1 hole to fill"
  tab.click("Fire")
  let_cool(tab)
  expect goals(tab) == ["No holes", "No seams", "37 of 37 atoms"]
  expect tab.attribute("Hint", "aria-disabled") == "true"
}

test "the page stops vouching for a shot once the gun or the puzzle changes" {
  tab = open_game()
  get_hint(tab)
  expect readings(tab) == ["2 · gentle", "71°", "0.0"]
  tab.press("w")
  expect caption(tab) != ready
  tab.press("s")
  expect caption(tab) == ready
  open_puzzle(tab, 2)
  expect caption(tab) != ready
}
