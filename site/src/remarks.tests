// The sentence about an atom or a hole, beside all else that the line under the chamber says.
import test_tabs { BrowserTab, css, wait }
import ./flaws
import ./inspect
import ./player {
  about_the_middle, caption, fire_and_skip, hint_is_coming, hint_is_ready, let_hint_arrive,
  open_game, open_puzzle, pixels, point_at, tap_at, touch, usual_caption, verdict,
}
import ./puzzles { Puzzle }
import ./samples { needle, push }
import ./shot { Shot, chamber_radius }
import ./stored { nine_key, put_save, save_at_seed, saved_cluster }

with test_tabs

const no_hint = "None of the shots that were tried helps. Undo, or shake things up with a hard one."

// No hint is found from here.
fn get_stuck(tab: BrowserTab) {
  open_puzzle(tab, 3)
  for (bearing, speed) in [(220, 7), (2, 2), (264, 2)] {
    fire_and_skip(tab, Shot { bearing, offset: 0, speed })
  }
}

test "N says why a hole is pink after a hint, whether or not that found a shot" {
  set_time_limit(120s)
  tab = open_game()
  tab.press("h")
  let_hint_arrive(tab)
  tab.press("n")
  expect caption(tab).starts_with("This is a hole, with 4 atoms around it.")

  get_stuck(tab)
  tab.press("h")
  let_hint_arrive(tab)
  tab.press("n")
  expect caption(tab).starts_with("This is a hole, with 6 atoms around it.")
  tab.press("escape")
  expect caption(tab) == no_hint
}

test "a tap says why an atom is blue in a solved puzzle, and the verdict stays" {
  tab = open_game()
  open_puzzle(tab, 4)
  fire_and_skip(tab, push)
  tap_at(tab, 0.0, 0.0)
  expect caption(tab) == about_the_middle
  expect verdict(tab) == ["Flawless in 1 shot! Par is 2."] and tab.is_visible("Next puzzle")
}

// All that the line under the chamber can be saying of a cooled cluster.
type Setting = plain | searching | hinted | stuck | solved | full

// Returns the puzzle that it leaves open, and what the line says there.
fn set_up(tab: BrowserTab, setting: Setting) -> (Puzzle, Text) {
  match setting {
    :plain => (:one_gap, usual_caption)
    :searching => {
      tab.press("h")
      (:one_gap, hint_is_coming)
    }
    :hinted => {
      tab.press("h")
      let_hint_arrive(tab)
      (:one_gap, hint_is_ready)
    }
    :stuck => {
      get_stuck(tab)
      tab.press("h")
      let_hint_arrive(tab)
      (:well, no_hint)
    }
    :solved => {
      open_puzzle(tab, 4)
      fire_and_skip(tab, push)
      (:buried, "")
    }
    :full => {
      put_save(tab, nine_key, save_at_seed(needle(143)), :heard)
      open_puzzle(tab, 9)
      (:seed, "The chamber is full, at 150 atoms.")
    }
  }
}

test "whatever the page was saying, a pick gets its sentence, and that comes back afterward" {
  set_time_limit(180s)
  tab = open_game()
  (puzzle, usual) = set_up(tab, each(Setting.all))
  (atoms, announced) = (saved_cluster(tab, puzzle).atoms, verdict(tab))
  found = flaws.find(atoms)
  tour = inspect.tour(atoms, found)
  (x, y) = pixels(tab, tour[0].vector().x, tour[0].vector().y, radius: chamber_radius(atoms))

  // A tap on the first flaw aims where a hint does, so the hint still applies.
  for way in ["n", "p", "hover", "tap"] {
    expect caption(tab) == usual
    match way {
      "hover" => tab.point_at(css("canvas"), x, y)
      "tap" => {
        tab.finger_down(css("canvas"), x, y)
        expect verdict(tab) == announced
        tab.finger_up()
      }
      else => tab.press(way)
    }

    picked = if way == "p" { tour[tour.size - 1] } else { tour[0] }
    expect caption(tab) == inspect.at(picked, atoms, found)?.words and verdict(tab) == announced
    if way == "hover" { tab.hover("Fire") } else { tab.press("escape") }
  }

  expect caption(tab) == usual
}

test "a hint's answer is shown when it arrives, whatever was being looked at" {
  set_time_limit(180s)
  tab = open_game()
  get_stuck(tab)
  tab.press("h")
  match each("n", "hover", "tap", "r") {
    "hover" => point_at(tab, 0.0, 0.0)
    "tap" => tap_at(tab, 0.0, 0.0)
    key => tab.press(key)
  }

  expect caption(tab).starts_with("This ")
  let_hint_arrive(tab)
  expect caption(tab) == no_hint
  tab.press("n")
  expect caption(tab).starts_with("This ")

  // So is the search, when Hint is pressed again.
  tab.press("h")
  expect caption(tab).starts_with("Trying shots")
}

test "a hint hides a pick's sentence only until the next pick, and only while it applies" {
  tab = open_game()
  (across, down) = pixels(tab, 0.0, 0.0)
  tab.point_at(css("canvas"), across, down)
  tab.press("h")
  let_hint_arrive(tab)
  expect caption(tab) == hint_is_ready
  tab.point_at(css("canvas"), across + 1.0, down)
  expect caption(tab) == about_the_middle
  tab.hover("Fire")
  expect caption(tab) == hint_is_ready

  for key in ["n", "h"] { tab.press(key) }
  let_hint_arrive(tab)
  expect caption(tab) == hint_is_ready
  tab.press("w")
  expect caption(tab).starts_with("This is a hole, with 4 atoms around it.")
}

test "an answer that arrives while a finger is down for a tap is shown when it lifts" {
  tab = open_game()
  tab.press("h")
  touch(tab, 0.0, 0.0)
  wait(200ms)
  tab.finger_up()
  expect caption(tab) == hint_is_ready and tab.value("Direction") == "71"
}

test "the verdict, its button and the sentence all fit the window, and nothing moves for a pick" {
  set_time_limit(120s)
  tab = open_game()
  open_puzzle(tab, 4)
  fire_and_skip(tab, push)
  for (width, height) in [(375, 812), (768, 1024), (1280, 800), (1366, 650), (1920, 1080)] {
    tab.resize(width, height)
    wait(1s)
    before = [css("canvas"), "Next puzzle"].map(target => tab.bounding_box(target))
    tab.press("n")
    expect [css("canvas"), "Next puzzle"].map(target => tab.bounding_box(target)) == before

    (sentence, bar) = (tab.bounding_box(css(".caption")), tab.bounding_box(css(".verdict")))
    expect not sentence.overlaps(bar) and not tab.overflows_horizontally(css("html"))
    for box in [sentence, bar] { expect box.y + box.height <= F64(height) }
    tab.press("escape")
  }
}
