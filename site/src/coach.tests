import test_tabs { BrowserTab, becomes_true }
import ./advice
import ./player { caption, goals, let_cool, open_game, open_puzzle, point_at, readings, shoot }
import ./puzzles { Puzzle }
import ./samples { played }

with test_tabs

const ready = "The gun is aimed at a shot that helps. Press Fire."

fn get_hint(tab: BrowserTab) {
  tab.click("Hint")
  expect becomes_true(30s, () => caption(tab) == ready)
}

test "a hint aims the gun, and firing it fills the buried hole" {
  tab = open_game()
  open_puzzle(tab, 4)
  get_hint(tab)
  expect goals(tab)[0] == "1 hole to fill"
  tab.click("Fire")
  let_cool(tab)
  expect goals(tab) == ["No holes", "No seams", "37 of 37 atoms"]
  expect tab.attribute("Hint", "aria-disabled") == "true"
}

test "the page stops vouching for a shot once the gun or the puzzle changes" {
  tab = open_game()
  get_hint(tab)
  expect readings(tab) == ["2 · gentle", "71°", "0.0"]
  tab.press("w")
  expect caption(tab) != ready
  tab.press("s")
  expect caption(tab) == ready
  open_puzzle(tab, 2)
  expect caption(tab) != ready
}

// In a test, a worker answers after 10 ms, and no time passes until the test waits.
const searching = "Trying shots on a copy of your cluster…"
const first_aim: List<Text> = ["2 · gentle", "320°", "0.0"]

fn is_searching(tab: BrowserTab) -> Bool { tab.attribute("Hint", "aria-busy") == "true" }

fn ask_without_waiting(tab: BrowserTab) {
  tab.click("Hint")
  expect caption(tab) == searching
}

fn let_hint_arrive(tab: BrowserTab) {
  expect is_searching(tab)
  expect becomes_true(30s, () => not is_searching(tab))
}

test "a hint that arrives in another puzzle is dropped" {
  tab = open_game()
  ask_without_waiting(tab)
  open_puzzle(tab, 2)
  let_hint_arrive(tab)
  expect readings(tab) == first_aim and caption(tab) != ready
}

test "a hint that arrives during or after another shot is dropped" {
  tab = open_game()
  ask_without_waiting(tab)
  tab.click("Fire")
  if each(false, true) { tab.press("escape") }
  let_hint_arrive(tab)
  expect readings(tab) == first_aim
  let_cool(tab)
  expect readings(tab) == first_aim and caption(tab) != ready
}

test "a hint that arrives after Undo is dropped" {
  tab = open_game()
  shoot(tab, 320, 0, 2)
  ask_without_waiting(tab)
  tab.click("Undo")
  let_hint_arrive(tab)
  expect readings(tab) == first_aim and caption(tab) != ready
}

test "a hint that arrives in the middle of a pull doesn't move the gun" {
  tab = open_game()
  ask_without_waiting(tab)
  point_at(tab, 0.0, 0.0)
  tab.pointer_down()
  point_at(tab, -1.9, 0.0)
  let_hint_arrive(tab)
  expect readings(tab) == ["3 · gentle", "270°", "0.0"]
}

test "a hint is still given if the player has gone away and come back" {
  tab = open_game()
  ask_without_waiting(tab)
  open_puzzle(tab, 2)
  open_puzzle(tab, 1)
  let_hint_arrive(tab)
  expect readings(tab) == ["2 · gentle", "71°", "0.0"] and caption(tab) == ready
}

test "a hint that's asked for while another puzzle's is being worked out still arrives" {
  tab = open_game()
  open_puzzle(tab, 2)
  ask_without_waiting(tab)
  open_puzzle(tab, 1)
  ask_without_waiting(tab)
  let_hint_arrive(tab)
  expect readings(tab) == ["2 · gentle", "71°", "0.0"] and caption(tab) == ready
}

type Interruption = nothing | other_puzzle | undo | start_over | another_shot

test "whatever came between, the latest press of Hint gets the advice for the cluster on show" {
  set_time_limit(120s)
  tab = open_game()
  shoot(tab, 320, 0, 2)
  ask_without_waiting(tab)

  interruption = each(Interruption.all)
  match interruption {
    :nothing => tab.press("escape")
    :other_puzzle => open_puzzle(tab, 2)
    :undo => tab.click("Undo")
    :start_over => tab.click("Start over")
    :another_shot => for key in ["f", "escape"] { tab.press(key) }
  }

  expect (caption(tab) == searching) == (interruption == :nothing)
  ask_without_waiting(tab)
  let_hint_arrive(tab)

  puzzle = if interruption == :other_puzzle { Puzzle.chipped } else { Puzzle.one_gap }
  shots = match interruption {
    :nothing => 1
    :another_shot => 2
    else => 0
  }

  cluster = played(puzzle, List.filled(shots, (320, 0, 2)))
  best = advice.best_shot(puzzle.goal, cluster) else panic("no shot helps")
  expect caption(tab) == ready
  expect ["Direction", "Off center", "Speed"].map(slider => tab.value(slider))
    == ["{best.bearing}", "{best.offset}", "{best.speed}"]
}
