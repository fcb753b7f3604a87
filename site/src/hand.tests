import json
import test_tabs { BrowserTab, css, wait }
import ./player {
  about_the_middle, books, caption, first_aim, goals, is_cool, let_cool, nothing_fired, open_game,
  open_puzzle, point_at, readings, set_gun, slide, touch, usual_caption,
}
import ./samples { block }
import ./stored { edit_save, nine_key, put_save }
import ./tampering { save_with, written }

with test_tabs

// Presses on the first puzzle's gap, and pulls straight to the right.
fn pull_from_gap(tab: BrowserTab, length: F64) {
  point_at(tab, 2.56, -0.89)
  tab.pointer_down()
  point_at(tab, 2.56 + length, -0.89)
}

test "pulling back from the gap and letting go fills it" {
  tab = open_game()
  pull_from_gap(tab, 1.4)
  expect readings(tab) == ["2 · gentle", "90°", "-0.9"]
  expect caption(tab) == "Let go to fire, or move back to call it off."
  tab.pointer_up()
  let_cool(tab)
  expect goals(tab) == ["No holes", "No seams", "37 of 37 atoms"]
}

test "a pull can go past the canvas's edge" {
  tab = open_game()
  pull_from_gap(tab, 7.0)
  expect readings(tab)[0] == "10 · hard"
  tab.pointer_up()
  expect not is_cool(tab)
}

test "moving back to the target calls the shot off" {
  tab = open_game()
  pull_from_gap(tab, 4.0)
  point_at(tab, 2.7, -0.89)
  tab.pointer_up()
  expect is_cool(tab) and books(tab)[0] == nothing_fired
  expect readings(tab) == ["2 · gentle", "71°", "0.0"]
}

test "Escape cancels a pull, and puts the gun back" {
  tab = open_game()
  pull_from_gap(tab, 4.0)
  tab.press("escape")
  tab.pointer_up()
  expect is_cool(tab) and books(tab)[0] == nothing_fired
  expect readings(tab) == first_aim
}

test "dragging on the rim slides the gun, and doesn't fire" {
  tab = open_game()
  point_at(tab, 0.0, -7.0)
  tab.pointer_down()
  point_at(tab, -7.0, 0.0)
  tab.pointer_up()
  expect readings(tab) == ["2 · gentle", "270°", "0.0"]
  expect is_cool(tab) and books(tab)[0] == nothing_fired
}

test "an interrupted touch doesn't fire" {
  tab = open_game()
  touch(tab, 2.56, -0.89)
  slide(tab, 6.0, -0.89)
  tab.cancel_touch()
  expect is_cool(tab) and books(tab)[0] == nothing_fired
  expect readings(tab) == first_aim
}

test "a second finger neither steers nor fires" {
  tab = open_game()
  touch(tab, 2.56, -0.89)
  slide(tab, 3.96, -0.89)
  touch(tab, -2.0, 2.0, finger: 2)
  slide(tab, -5.0, 5.0, finger: 2)
  tab.finger_up(finger: 2)
  expect is_cool(tab) and readings(tab) == ["2 · gentle", "90°", "-0.9"]
  tab.finger_up()
  let_cool(tab)
  expect books(tab)[0] == "1 fired = 1 added + 0 lost"
}

test "a click on the chamber skips to the end of a shot" {
  tab = open_game()
  tab.click("Fire")
  wait(300ms)
  expect caption(tab) == "Cooling… Click the chamber to skip ahead."
  tab.click(css("canvas"))
  expect is_cool(tab) and books(tab)[0] == "1 fired = 1 added + 0 lost"
}

test "a shot that was skipped by a click can be undone and fired again, with the same result" {
  tab = open_game()
  set_gun(tab, 70, 0, 2)
  tab.click("Fire")
  wait(300ms)
  point_at(tab, -3.0, 3.0)
  tab.pointer_down()
  tab.pointer_up()
  expect goals(tab)[0] == "No holes"

  tab.click("Undo")
  tab.click("Fire")
  let_cool(tab)
  expect goals(tab)[0] == "No holes"
}

type Showing = premiere | replay | paused
const careful_aim: List<Text> = ["3 · gentle", "123°", "-0.7"]

fn show_film(tab: BrowserTab, showing: Showing) {
  set_gun(tab, 123, -7, 3)
  tab.press("f")
  if showing != :premiere {
    for key in ["escape", "r"] { tab.press(key) }
  }

  wait(200ms)
  if showing == :paused { tab.press("r") }
  expect caption(tab).contains("Click the chamber")
}

test "however a film is ended, the gun stays as it was set" {
  set_time_limit(120s)
  tab = open_game()
  showing = each(Showing.all)

  // These are on an atom, beside the cluster, on the rim and outside it. No hand is quite steady.
  for (x, y) in [(0.0, 0.0), (-4.0, 2.0), (0.0, -7.0), (7.5, 7.5)] {
    for way in ["mouse", "finger", "escape"] {
      show_film(tab, showing)
      match way {
        "mouse" => {
          point_at(tab, x, y)
          tab.pointer_down()
          point_at(tab, x + 0.2, y)
          tab.pointer_up()
        }
        "finger" => {
          touch(tab, x, y)
          slide(tab, x + 0.2, y)
          tab.finger_up()
        }
        else => tab.press("escape")
      }

      expect not caption(tab).contains("Click the chamber")
      expect readings(tab) == careful_aim and books(tab)[0].starts_with("1 fired")
      tab.press("z")
    }
  }
}

test "a drag that starts during a film aims as any other does" {
  tab = open_game()
  show_film(tab, each(Showing.all))
  point_at(tab, 0.0, -7.0)
  tab.pointer_down()
  point_at(tab, -7.0, 0.0)
  point_at(tab, 0.0, -7.0)
  tab.pointer_up()
  expect readings(tab) == ["3 · gentle", "0°", "0.0"]

  tab.press("r")
  pull_from_gap(tab, 1.4)
  expect readings(tab) == ["2 · gentle", "90°", "-0.9"]
  tab.pointer_up()
  let_cool(tab)
  expect books(tab)[0].starts_with("2 fired")
}

test "the keys set the gun and fire it" {
  tab = open_game()
  for key in ["w", "w", "s", "d", "d", "a", "e", "q", "q"] { tab.press(key) }
  expect readings(tab) == ["3 · gentle", "323°", "-0.1"]
  for _ in 0..13 { tab.press("d") }
  for _ in 0..4 { tab.press("s") }
  expect readings(tab) == ["1 · gentle", "2°", "-0.1"]
  tab.press("f")
  tab.press("f")
  let_cool(tab)
  expect books(tab)[0] == "1 fired = 1 added + 0 lost"
}

test "hovering over an atom counts its neighbors, until the pointer leaves" {
  tab = open_game()
  point_at(tab, 0.06, 0.0)
  expect caption(tab) == about_the_middle
  point_at(tab, 2.06, 0.0)
  expect caption(tab) == "This atom has 5 neighbors, with none out of line."
  tab.hover("Fire")
  expect caption(tab) == usual_caption
}

test "switching to another tab in the middle of a pull cancels it" {
  tab = open_game()
  pull_from_gap(tab, 4.0)
  tab.hide()
  tab.show()
  tab.pointer_up()
  expect is_cool(tab) and books(tab)[0] == nothing_fired
}

test "a pull that's held while another puzzle is opened fires in neither" {
  tab = open_game()
  touch(tab, 2.56, -0.89)
  slide(tab, 3.96, -0.89)
  match each("mouse", "arrow") {
    "mouse" => open_puzzle(tab, 2)
    else => tab.press_in(css("[role=tab][aria-selected=true]"), "right")
  }

  tab.finger_up()
  let_cool(tab)
  expect tab.texts(css("h2")) == ["Chipped"] and books(tab)[0] == nothing_fired
  expect readings(tab) == first_aim
  open_puzzle(tab, 1)
  expect books(tab)[0] == nothing_fired
}

// What happens while a pull is held, whether the pull outlasts it, and how many atoms have then
// been fired. One had been before.
table Meanwhile       | is_kept: Bool | fired: Int {
  nothing             | true          | 2
  same_puzzle         | true          | 2
  other_tab_elsewhere | true          | 2
  other_puzzle        | false         | 0
  there_and_back      | false         | 1
  undo                | false         | 0
  undo_and_redo       | false         | 1
  start_over          | false         | 0
  fire                | false         | 2
  fire_and_undo       | false         | 1
  other_tab           | false         | 1
  other_tab_unheard   | false         | 1
  damage              | false         | 0
}

fn interrupt(tab: BrowserTab, meanwhile: Meanwhile) {
  other = save_with(json.encode(written(block(4))))
  match meanwhile {
    :nothing => {}
    :same_puzzle => open_puzzle(tab, 1)
    :other_tab_elsewhere =>
      edit_save(tab, nine_key, `"fewest_shots":{`, `"fewest_shots":{"well":3`, :heard)
    :other_puzzle => open_puzzle(tab, 2)
    :there_and_back => for number in [2, 1] { open_puzzle(tab, number) }
    :undo => tab.click("Undo")
    :undo_and_redo => for button in ["Undo", "Redo"] { tab.click(button) }
    :start_over => tab.click("Start over")
    :fire => tab.click("Fire")
    :fire_and_undo => for button in ["Fire", "Undo"] { tab.click(button) }
    :other_tab => put_save(tab, nine_key, other, :heard)
    :other_tab_unheard => put_save(tab, nine_key, other, :unheard)
    :damage => put_save(tab, nine_key, save_with("null"), :heard)
  }
}

test "a pull is called off exactly if the puzzle or its cluster changes under it" {
  set_time_limit(120s)
  tab = open_game()
  for key in ["f", "escape"] { tab.press(key) }
  touch(tab, 2.56, -0.89)
  slide(tab, 3.96, -0.89)

  meanwhile = each(Meanwhile.all)
  interrupt(tab, meanwhile)
  if meanwhile != :other_tab_unheard {
    expect caption(tab).starts_with("Let go to fire") == meanwhile.is_kept
  }

  let_cool(tab)
  slide(tab, 4.5, -0.89)
  tab.finger_up()
  let_cool(tab)
  expect books(tab)[0].starts_with("{meanwhile.fired} fired")
  expect readings(tab)
    == (if meanwhile.is_kept { ["3 · gentle", "90°", "-0.9"] } else { first_aim })
}
