import test_tabs { BrowserTab }
import ./advice
import ./player {
  caption, fire_and_watch, first_aim, goals, hint_is_coming, hint_is_ready, let_cool,
  let_hint_arrive, open_game, open_puzzle, point_at, readings,
}
import ./puzzles { Puzzle }
import ./samples { played }
import ./shot { Shot }

with test_tabs

// In a test, a worker answers after 10 ms, and no time passes until the test waits.
fn ask_without_waiting(tab: BrowserTab) {
  tab.click("Hint")
  expect caption(tab) == hint_is_coming
}

test "a hint aims the gun, and firing it fills the buried hole" {
  tab = open_game()
  open_puzzle(tab, 4)
  tab.click("Hint")
  let_hint_arrive(tab)
  expect caption(tab) == hint_is_ready and goals(tab)[0] == "1 hole to fill"
  tab.click("Fire")
  let_cool(tab)
  expect goals(tab) == ["No holes", "No seams", "37 of 37 atoms"]
  expect tab.attribute("Hint", "aria-disabled") == "true"
}

test "the page stops vouching for a shot once the gun or the puzzle changes" {
  tab = open_game()
  tab.click("Hint")
  let_hint_arrive(tab)
  expect caption(tab) == hint_is_ready and readings(tab) == ["2 · gentle", "71°", "0.0"]
  tab.press("w")
  expect caption(tab) != hint_is_ready
  tab.press("s")
  expect caption(tab) == hint_is_ready
  open_puzzle(tab, 2)
  expect caption(tab) != hint_is_ready
}

test "a hint that arrives in another puzzle is dropped" {
  tab = open_game()
  ask_without_waiting(tab)
  open_puzzle(tab, 2)
  let_hint_arrive(tab)
  expect readings(tab) == first_aim and caption(tab) != hint_is_ready
}

test "a hint that arrives during or after another shot is dropped" {
  tab = open_game()
  ask_without_waiting(tab)
  tab.click("Fire")
  if each(false, true) { tab.press("escape") }
  let_hint_arrive(tab)
  expect readings(tab) == first_aim
  let_cool(tab)
  expect readings(tab) == first_aim and caption(tab) != hint_is_ready
}

test "a hint that arrives after Undo is dropped" {
  tab = open_game()
  fire_and_watch(tab, Shot { bearing: 320, offset: 0, speed: 2 })
  ask_without_waiting(tab)
  tab.click("Undo")
  let_hint_arrive(tab)
  expect readings(tab) == first_aim and caption(tab) != hint_is_ready
}

test "a hint that arrives in the middle of a pull doesn't move the gun" {
  tab = open_game()
  ask_without_waiting(tab)
  point_at(tab, 0.0, 0.0)
  tab.pointer_down()
  point_at(tab, -1.9, 0.0)
  let_hint_arrive(tab)
  expect readings(tab) == ["3 · gentle", "270°", "0.0"]
}

test "a hint is still given if the player has gone away and come back" {
  tab = open_game()
  ask_without_waiting(tab)
  open_puzzle(tab, 2)
  open_puzzle(tab, 1)
  let_hint_arrive(tab)
  expect readings(tab) == ["2 · gentle", "71°", "0.0"] and caption(tab) == hint_is_ready
}

test "a hint that's asked for while another puzzle's is being worked out still arrives" {
  tab = open_game()
  open_puzzle(tab, 2)
  ask_without_waiting(tab)
  open_puzzle(tab, 1)
  ask_without_waiting(tab)
  let_hint_arrive(tab)
  expect readings(tab) == ["2 · gentle", "71°", "0.0"] and caption(tab) == hint_is_ready
}

type Interruption = nothing | other_puzzle | undo | start_over | another_shot

test "whatever came between, the latest press of Hint gets the advice for the cluster on show" {
  set_time_limit(120s)
  tab = open_game()
  fire_and_watch(tab, Shot { bearing: 320, offset: 0, speed: 2 })
  ask_without_waiting(tab)

  interruption = each(Interruption.all)
  match interruption {
    :nothing => tab.press("escape")
    :other_puzzle => open_puzzle(tab, 2)
    :undo => tab.click("Undo")
    :start_over => tab.click("Start over")
    :another_shot => for key in ["f", "escape"] { tab.press(key) }
  }

  expect (caption(tab) == hint_is_coming) == (interruption == :nothing)
  ask_without_waiting(tab)
  let_hint_arrive(tab)

  puzzle = if interruption == :other_puzzle { Puzzle.chipped } else { Puzzle.one_gap }
  shots = match interruption {
    :nothing => 1
    :another_shot => 2
    else => 0
  }

  cluster = played(puzzle, List.filled(shots, (320, 0, 2)))
  best = advice.best_shot(puzzle.goal, cluster) else panic("no shot helps")
  expect caption(tab) == hint_is_ready
  expect ["Direction", "Off center", "Speed"].map(slider => tab.value(slider))
    == ["{best.bearing}", "{best.offset}", "{best.speed}"]
}
