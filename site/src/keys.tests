import test_tabs
import ./flaws
import ./inspect
import ./player { caption, fire_and_watch, hue_at, open_game, open_puzzle, point_at, usual_caption }
import ./puzzles { Puzzle }
import ./shot { Shot }

with test_tabs

test "the keyboard can ask why a spot is pink" {
  tab = open_game()
  tab.press("n")
  expect caption(tab).starts_with("This is a hole, with 4 atoms around it.")
}

test "the keys reach all that hovering does, with the flaws first, and go both ways" {
  set_time_limit(120s)
  puzzle = each(Puzzle.one_gap, Puzzle.three_grains)
  atoms = puzzle.start().atoms
  found = flaws.find(atoms)
  by_hovering = (found.holes + atoms).filter_map(spot => inspect.at(spot, atoms, found)?.words)

  tab = open_game()
  open_puzzle(tab, puzzle.number())
  var by_keys = List<Text>()
  for _ in by_hovering {
    tab.press("n")
    by_keys.push(caption(tab))
  }

  expect by_keys.sorted() == by_hovering.sorted()
  expect by_keys[found.count()..].all(words => words.ends_with("none out of line."))

  tab.press("n")
  expect caption(tab) == by_keys[0]
  for words in by_keys.reversed()[..8] {
    tab.press("p")
    expect caption(tab) == words
  }
}

test "what the keys pick is lit until Escape, the pointer or another cluster takes over" {
  tab = open_game()
  tab.press("n")
  expect hue_at(tab, 2.99, -0.89) == "rgb(255 255 255)"
  match each("escape", "pointer", "shot", "puzzle") {
    "escape" => tab.press("escape")
    "pointer" => point_at(tab, -5.0, 0.0)
    "shot" => fire_and_watch(tab, Shot { bearing: 320, offset: 0, speed: 2 })
    else => open_puzzle(tab, 2)
  }

  expect caption(tab) == usual_caption
  expect hue_at(tab, 2.99, -0.89) != "rgb(255 255 255)"
}
