import json
import test_tabs { BrowserTab }
import ./player {
  books, expect_picture_of, fire_and_watch, goals, is_cool, nothing_fired, open_game, open_puzzle,
  stars, verdict,
}
import ./samples { miss, played }
import ./shot { Shot }
import ./stored { nine_key, put_save, saved_cluster }
import ./tampering { save_with }

with test_tabs

const solution = [(0, 0, 2), (250, 0, 2), (125, 0, 2)]

// Opens "Chipped", and fires the first shots of its solution.
fn open_chipped(shots: Int) -> BrowserTab {
  tab = open_game()
  open_puzzle(tab, 2)
  expect tab.is_disabled("Redo")
  for (bearing, offset, speed) in solution[..shots] {
    fire_and_watch(tab, Shot { bearing, offset, speed })
  }

  tab
}

test "Redo brings back the same atoms a step at a time, after a look at another puzzle" {
  set_time_limit(120s)
  tab = open_chipped(3)
  for _ in 0..3 {
    tab.press("z")
    expect stars(tab, 2) == 3
  }

  open_puzzle(tab, 3)
  expect tab.is_disabled("Redo")
  open_puzzle(tab, 2)
  for shots in 1..=3 {
    tab.press("y")
    expect is_cool(tab) and not tab.is_visible("Replay slowly") and stars(tab, 2) == 3
    expect saved_cluster(tab, :chipped) == played(:chipped, solution[..shots])
  }

  expect tab.is_disabled("Redo") and books(tab)[0] == "3 fired = 3 added + 0 lost"
  expect_picture_of(tab, played(:chipped, solution))
  tab.reload()
  expect verdict(tab) == ["Flawless in 3 shots! Par is 3."] and goals(tab)[2] == "44 of 44 atoms"
}

test "a shot clears Redo" {
  tab = open_chipped(3)
  tab.click("Undo")
  expect not tab.is_disabled("Redo")
  fire_and_watch(tab, miss)
  expect tab.is_disabled("Redo")
  tab.press("y")
  expect books(tab)[0] == "3 fired = 2 added + 1 lost"
}

test "so do Start over and a reload" {
  tab = open_chipped(2)
  tab.click("Undo")
  if each(false, true) { tab.reload() } else { tab.click("Start over") }
  expect tab.is_disabled("Redo")
}

test "Start over can be redone, until another tab moves in that puzzle" {
  tab = open_chipped(2)
  for button in ["Start over", "Undo"] { tab.click(button) }
  expect books(tab)[0] == "2 fired = 2 added + 0 lost"
  tab.click("Redo")
  expect books(tab)[0] == nothing_fired

  // The button that has the focus is now disabled, and the keys still have to work.
  tab.press("z")
  fire_and_watch(open_game(), Shot { bearing: 125, offset: 0, speed: 2 })
  expect verdict(tab) == ["Flawless in 3 shots! Par is 3."]
  expect tab.is_disabled("Undo") and tab.is_disabled("Redo")
}

test "Redo in a tab that slept doesn't erase what another has saved" {
  tab = open_game()
  for key in ["f", "z"] { tab.press(key) }
  newer = played(:one_gap, [(200, 0, 2), (100, 0, 2)])
  put_save(tab, nine_key, save_with(json.encode(newer)), :unheard)
  tab.press("y")
  expect books(tab)[0] == "2 fired = 2 added + 0 lost" and saved_cluster(tab, :one_gap) == newer
}
