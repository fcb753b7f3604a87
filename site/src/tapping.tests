import json
import test_tabs { BrowserTab, css, wait }
import ./flaws
import ./player {
  about_the_middle, books, caption, hue_at, is_cool, let_cool, nothing_fired, open_game,
  open_puzzle, point_at, readings, set_gun, slide, tap_at, touch, usual_caption,
}
import ./point { Point }
import ./puzzles { Puzzle }
import ./samples { block }
import ./stored { nine_key, put_save }
import ./tampering { save_with, written }
import ./vector { Vector }

with test_tabs

// Counts the white lines that lead from the first puzzle's middle atom to its neighbors.
fn spokes(tab: BrowserTab) -> Int {
  middle = Puzzle.one_gap.start().atoms[17].vector()
  places = List.filled_by(6, n => middle + Vector { x: 0.5 }.turned(60.0 * F64(n)))
  places.count(place => hue_at(tab, place.x, place.y) == "rgb(255 255 255)")
}

test "a tap shows an atom's neighbors or a hole's, and aims without firing" {
  tab = open_game()
  expect spokes(tab) == 0
  tap_at(tab, 0.0, 0.0)
  wait(2s)
  expect caption(tab) == about_the_middle and spokes(tab) == 6

  tap_at(tab, 2.56, -0.89)
  expect caption(tab).starts_with("This is a hole, with 4 atoms around it.") and spokes(tab) == 0
  expect readings(tab) == ["2 · gentle", "71°", "0.0"]

  tap_at(tab, -5.0, 0.0)
  expect caption(tab) == usual_caption
  expect is_cool(tab) and books(tab)[0] == nothing_fired

  // A tap that picked nothing doesn't get in the way of a mouse.
  point_at(tab, 0.0, 0.0)
  expect caption(tab) == about_the_middle
}

test "an unsteady tap on an amber atom says what hovering does" {
  tab = open_game()
  open_puzzle(tab, 5)
  atoms = Puzzle.seam.start().atoms
  amber = atoms[flaws.find(atoms).seam_atoms[0]].vector()
  point_at(tab, amber.x, amber.y)
  by_hovering = caption(tab)
  expect by_hovering.ends_with("which is no multiple of 60°.")

  tab.hover("Fire")
  tab.press("p")
  touch(tab, amber.x, amber.y)
  slide(tab, amber.x + 0.6, amber.y)
  tab.finger_up()
  expect caption(tab) == by_hovering
}

test "what a tap picked stays through all that leaves the chamber and the cluster alone" {
  tab = open_game()
  for key in ["f", "escape"] { tab.press(key) }
  tap_at(tab, 0.0, 0.0)
  point_at(tab, 3.0, 0.0)
  expect caption(tab) == about_the_middle

  tab.hover("Fire")
  tab.type("Speed", "5")
  tab.press("d")
  open_puzzle(tab, 1)
  expect caption(tab) == about_the_middle
}

type Ending = click | escape | next | previous | shot | undone_shot | undo | puzzle | other_tab

test "it goes at the next press, Escape, N or P, or a change of cluster or puzzle" {
  set_time_limit(120s)
  tab = open_game()
  for key in ["f", "escape"] { tab.press(key) }
  tap_at(tab, 0.0, 0.0)
  expect caption(tab) == about_the_middle

  match each(Ending.all) {
    :click => tab.click(css("canvas"))
    :escape => tab.press("escape")
    :next => tab.press("n")
    :previous => tab.press("p")
    :shot => tab.press("f")
    :undone_shot => for key in ["f", "z"] { tab.press(key) }
    :undo => tab.press("z")
    :puzzle => for number in [2, 1] { open_puzzle(tab, number) }
    :other_tab => put_save(tab, nine_key, save_with(json.encode(written(block(4)))), :heard)
  }

  // This ends a tour by the keys, and would leave a tap's pick in place.
  let_cool(tab)
  point_at(tab, -5.0, 0.0)
  expect caption(tab) == usual_caption
}

test "a touch that was pulled, interrupted or called off picks nothing" {
  tab = open_game()
  touch(tab, 0.0, 0.0)
  match each("pulled", "interrupted", "called off") {
    "pulled" => {
      for x in [2.0, 0.0] { slide(tab, x, 0.0) }
      tab.finger_up()
    }
    "interrupted" => tab.cancel_touch()
    else => {
      open_puzzle(tab, 4)
      tab.finger_up()
    }
  }

  expect caption(tab) == usual_caption and is_cool(tab)
}

test "a tap that ends a film picks nothing, and the next one does" {
  tab = open_game()
  for key in each<List<Text>>(["f"], ["f", "escape", "r"], ["f", "escape", "r", "r"]) {
    tab.press(key)
  }

  expect caption(tab).contains("Click the chamber")
  tap_at(tab, 0.0, 0.0)
  expect caption(tab) == usual_caption
  tap_at(tab, 0.0, 0.0)
  expect caption(tab) == about_the_middle
}

test "the help mentions tapping" {
  tab = open_game()
  tab.click("How it works")
  expect tab.has_text(css("dialog"), "Tap an atom or a hole")
}

test "a tap that ends the film of a shot that widened the chamber doesn't fire" {
  tab = open_game()
  open_puzzle(tab, 6)
  set_gun(tab, 270, 0, 1)
  tab.press("f")
  touch(tab, 6.0, 0.0)
  slide(tab, 6.05, 0.0)
  tab.finger_up()
  expect is_cool(tab) and books(tab)[0] == "1 fired = 1 added + 0 lost"
}

test "whatever a film's scale, a press that ends it lands on the picture that follows" {
  set_time_limit(120s)

  // This cluster is off center, so the chamber shrinks from 15 to 7 as the film follows a miss.
  off_center = block(4).map(atom => atom.plus(Point { x: 9000, y: 0 }))
  tab = open_game()
  put_save(tab, nine_key, save_with(json.encode(written(off_center))), :heard)
  set_gun(tab, 0, 0, 2)
  tab.press("f")
  if each(false, true) {
    tab.press("escape")
    tab.type("Moment", "3")
  }

  (x, y) = each((1.5, 0.0), (-3.0, 5.0))
  is_pulled = each(false, true)
  touch(tab, x, y)
  slide(tab, x, y - (if is_pulled { 1.4 } else { 0.2 }))
  tab.finger_up()
  expect is_cool(tab) != is_pulled
  expect readings(tab) == ["2 · gentle", "0°", (if is_pulled { x } else { 0.0 }).to_fixed(1)]
}
