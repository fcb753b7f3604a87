import test_tabs { BrowserTab, css, wait }
import ./film { Film }
import ./player {
  books, caption, fire_and_watch, goals, hue_at, let_cool, open_game, open_puzzle, set_gun,
}
import ./samples { gap_filler, miss, played, stray }
import ./shot { Shot }

with test_tabs

fn report(tab: BrowserTab) -> Text { tab.texts(css(".summary")).join("") }
fn moment(tab: BrowserTab) -> Int { tab.value("Moment").to_int() else panic("it isn't a number") }

// The height of the curve's peak, as a share of the chart's.
fn peak(tab: BrowserTab) -> F64 {
  points = tab.attribute(css(".so-far"), "points") else panic("there's no curve")
  heights = points.split(' ').list().filter_map(point => point.cut(',').1?.to_float())
  1.0 - (heights.min() else 56.0) / 56.0
}

test "the card sums up a shot once it has cooled, and forgets one that's undone" {
  tab = open_game()
  set_gun(tab, 70, 0, 2)
  tab.click("Fire")
  wait(300ms)
  expect report(tab) == "" and tab.is_disabled("Replay slowly")
  let_cool(tab)
  expect report(tab) == "The atom stuck. Holes fell from 1 to 0."
  tab.click("Undo")
  expect report(tab) == "" and tab.count(css(".so-far")) == 0
}

test "the curve is flat for a miss, low for a gentle shot and high for a hard one" {
  tab = open_game()
  fire_and_watch(tab, miss)
  expect peak(tab) == 0.0

  // At speed 2, an atom brings 2.9 of energy, and its four bonds give 4 more. Among 37 atoms, on a
  // scale of 0.8, that's at most 0.23.
  fire_and_watch(tab, gap_filler)
  expect 0.08 < peak(tab) < 0.23
  fire_and_watch(tab, Shot { bearing: 200, offset: 0, speed: 8 })
  expect peak(tab) == 1.0
}

test "a replay runs at a quarter speed, can be paused, and changes nothing" {
  tab = open_game()
  fire_and_watch(tab, stray)
  tab.click("Replay slowly")
  wait(2s)
  tab.click("Pause")
  paused_at = moment(tab)
  expect 26 <= paused_at <= 31
  wait(2s)
  expect moment(tab) == paused_at

  tab.press("r")
  wait(1s)
  expect moment(tab) > paused_at
  tab.press("escape")
  expect books(tab)[0] == "1 fired = 1 added + 0 lost"
}

test "scrubbing to the start shows the gap still empty, and aiming comes back to the present" {
  tab = open_game()
  fire_and_watch(tab, gap_filler)
  expect hue_at(tab, 2.5, -0.87) == "mint"
  tab.type("Moment", "0")
  expect peak(tab) == 0.0
  expect hue_at(tab, 2.56, -0.89) == "dark"
  expect caption(tab) == "This is a replay. Click the chamber to go back to aiming."
  tab.type("Speed", "3")
  expect hue_at(tab, 2.5, -0.87) == "mint"
}

test "firing in a paused replay fires at the cluster as it is now" {
  tab = open_game()
  open_puzzle(tab, 2)
  fire_and_watch(tab, Shot { bearing: 0, offset: 0, speed: 2 })
  tab.type("Moment", "5")
  tab.click("Fire")
  let_cool(tab)
  expect goals(tab)[2] == "43 of 44 atoms"
}

test "the one atom that a hard shot leaves is in the picture at every moment of the replay" {
  tab = open_game()
  open_puzzle(tab, 9)
  fire_and_watch(tab, Shot { bearing: 45, offset: 0, speed: 10 })
  fire_and_watch(tab, Shot { bearing: 90, offset: 0, speed: 10 })

  film = Film(played(:seed, [(45, 0, 10)]), Shot { bearing: 90, offset: 0, speed: 10 })
  expect film.outcome.stayed == [true, false, false] and moment(tab) == film.last_frame()
  for frame in 0..=film.last_frame() {
    tab.type("Moment", "{frame}")
    shown = film.scene_at(frame)
    atom = shown.balls[0].position
    expect atom.length() < shown.radius
    expect hue_at(tab, atom.x, atom.y, radius: shown.radius) != "dark"
  }

  tab.reload()
  expect goals(tab)[2] == "1 of 37 atoms" and books(tab)[0] == "2 fired = −6 added + 8 lost"
  expect not tab.has_text(css("body"), "damaged")
}
