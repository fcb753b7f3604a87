import test_tabs { BrowserTab, css, open_tab, wait }
import ./cluster { Cluster }
import ./point { from_picture }
import ./samples { at, gap_filler, gentlest, miss, needle, stray }
import ./shot { Shot }
import ./player {
  books, caption, expect_picture_of, fire_and_skip, fire_and_watch, goals, hue_at, is_cool,
  let_cool, nothing_fired, open_game, open_puzzle, point_at, readings, set_gun, stars, verdict,
}
import ./stored { nine_key, put_save, save_at_seed, saved_cluster }

with test_tabs

test "the first puzzle has one hole, which is painted where the atom is missing" {
  tab = open_tab("/")
  expect tab.texts(css("h2")) == ["One gap"]
  expect goals(tab) == ["1 hole to fill", "No seams", "36 of 37 atoms"]
  expect hue_at(tab, 2.56, -0.89) == "pink"
  expect hue_at(tab, -2.44, -0.89) == "blue"
  expect hue_at(tab, 4.0, 2.0) == "dark"
}

test "README.md's example solves the first puzzle, even with a click that's a little off" {
  set_time_limit(120s)
  tab = open_game()
  (across, down) = each((0.0, 0.0), (0.25, 0.0), (-0.25, 0.0), (0.0, 0.25), (0.0, -0.25))
  point_at(tab, 2.56 + across, -0.89 + down)
  tab.pointer_down()
  tab.pointer_up()
  expect readings(tab)[0] == "2 · gentle"
  tab.click("Fire")
  let_cool(tab)
  expect verdict(tab) == ["Flawless in 1 shot! Par is 1."] and stars(tab, 1) == 3
}

test "the atoms on a seam are amber, and the others are blue" {
  tab = open_tab("/")
  open_puzzle(tab, 5)
  expect goals(tab) == ["No holes", "10 atoms on a seam", "42 of 42 atoms"]
  expect_picture_of(tab, Puzzle.seam.start())
}

test "a gentle shot fills the gap, and the page waits for it to cool before it says so" {
  tab = open_game()
  set_gun(tab, 70, 0, 2)
  expect readings(tab) == ["2 · gentle", "70°", "0.0"]
  tab.click("Fire")
  wait(500ms)
  expect goals(tab) == ["1 hole to fill", "No seams", "36 of 37 atoms"]
  expect books(tab)[0] == nothing_fired

  let_cool(tab)
  expect goals(tab) == ["No holes", "No seams", "37 of 37 atoms"]
  expect books(tab)[0] == "1 fired = 1 added + 0 lost"
  expect hue_at(tab, 2.5, -0.87) == "mint"
}

test "the books allow for atoms that miss, and atoms that are knocked out" {
  tab = open_game()
  open_puzzle(tab, 4)
  fire_and_watch(tab, miss)
  fire_and_watch(tab, Shot { bearing: 0, offset: -60, speed: 9 })
  fire_and_watch(tab, Shot { bearing: 90, offset: 0, speed: 6 })
  expect books(tab) == [
    "3 fired = 0 added + 3 lost",
    "Added: 1 stuck − 1 knocked out",
    "Lost: 2 flew off + 1 knocked out",
  ]
  expect goals(tab)[2] == "36 of 37 atoms"
}

test "a cluster that has shrunk has had fewer than none added" {
  tab = open_game()
  open_puzzle(tab, 4)
  fire_and_watch(tab, Shot { bearing: 90, offset: 3, speed: 9 })
  expect goals(tab)[2] == "34 of 37 atoms"
  expect books(tab)[0] == "1 fired = −2 added + 3 lost"
}

test "a crystal that's larger than it has to be says so" {
  tab = open_game()
  open_puzzle(tab, 5)
  fire_and_watch(tab, gentlest)
  expect goals(tab)[2] == "43 atoms, 42 needed"
}

test "a full chamber takes no more atoms, and says so" {
  set_time_limit(120s)
  rows = List.filled_by(13, row => " ".repeat(row % 2) + "o ".repeat(12))
  tab = open_game()
  put_save(tab, nine_key, save_at_seed(Cluster(from_picture(rows.join("\n"))[..149])), :reloaded)
  set_gun(tab, 0, 0, 2)
  tab.click("Fire")
  tab.press("escape")
  tab.press("f")
  wait(1s)
  expect books(tab)[0] == "1 fired = 1 added + 0 lost"
  expect tab.texts(css(".caption")) == ["The chamber is full, at 150 atoms."]
}

test "a long needle that's hit from the side ends just where it always has" {
  set_time_limit(120s)
  tab = open_game()
  put_save(tab, nine_key, save_at_seed(needle(70)), :reloaded)
  fire_and_skip(tab, Shot { bearing: 51, offset: -28, speed: 5 })
  expect goals(tab) == ["No holes", "No seams", "77 atoms, 37 needed"]
  expect books(tab)[0] == "71 fired = 70 added + 1 lost"

  atoms = saved_cluster(tab, :seed).atoms
  expect atoms.first() == at(-2466, 14_298) and atoms.last() == at(4094, -3588)
}

test "a double click fires one atom" {
  tab = open_game()
  tab.double_click("Fire")
  let_cool(tab)
  expect books(tab)[0] == "1 fired = 1 added + 0 lost"
}

test "a shot that's still playing doesn't land in the next puzzle" {
  tab = open_game()
  tab.click("Fire")
  wait(300ms)
  open_puzzle(tab, 2)
  expect is_cool(tab)
  wait(6s)
  expect goals(tab) == ["3 holes to fill", "No seams", "41 of 44 atoms"]
  expect books(tab)[0] == nothing_fired
}

test "Undo takes back one shot at a time, even one that's still playing" {
  tab = open_game()
  expect tab.is_disabled("Undo") and tab.is_disabled("Start over")
  fire_and_watch(tab, miss)
  set_gun(tab, 70, 0, 2)
  tab.click("Fire")
  wait(300ms)
  tab.click("Undo")
  wait(6s)
  expect books(tab)[0] == "1 fired = 0 added + 1 lost" and goals(tab)[0] == "1 hole to fill"
  tab.press("z")
  expect books(tab)[0] == nothing_fired and tab.is_disabled("Undo")
}

test "starting over can be undone, but not from another puzzle" {
  tab = open_game()
  fire_and_watch(tab, stray)
  tab.click("Start over")
  expect books(tab)[0] == nothing_fired and goals(tab)[2] == "36 of 37 atoms"
  tab.click("Undo")
  expect books(tab)[0] == "1 fired = 1 added + 0 lost" and goals(tab)[2] == "37 of 37 atoms"
  open_puzzle(tab, 2)
  expect tab.is_disabled("Undo")
}

test "the same hard shot has the same result, at any frame rate, and if it's skipped" {
  set_time_limit(120s)
  tab = open_game()
  open_puzzle(tab, 7)
  expected = Puzzle.three_grains.start().after(Shot { bearing: 123, offset: -7, speed: 9 })
  set_gun(tab, 123, -7, 9)
  for rate in [7, 24, 0] {
    if rate > 0 { tab.set_frame_rate(rate) }
    tab.click("Fire")
    if rate == 0 { tab.press("escape") }
    let_cool(tab)
    expect books(tab)[0].ends_with(" + {expected.lost()} lost")
    expect_picture_of(tab, expected)
    tab.click("Undo")
  }
}

test "the help opens and closes, and keys don't fire from behind it" {
  tab = open_game()
  tab.click("How it works")
  expect tab.count(css(".legend li")) == 4
  tab.press("f")
  tab.click("Back to the lab")
  expect tab.count(css("dialog")) == 0
  expect is_cool(tab) and books(tab)[0] == nothing_fired
}

test "the page fits phones, tablets and laptops, and its chamber stays square" {
  tab = open_game()
  fire_and_watch(tab, gap_filler)
  for (width, height) in [(320, 640), (390, 800), (820, 1100), (1100, 700), (1280, 800)] {
    tab.resize(width, height)
    wait(200ms)
    expect not tab.overflows_horizontally(css("html"))
    chamber = tab.bounding_box(css("canvas"))
    expect chamber.width > 280.0 and chamber.width.is_near(chamber.height, 1.0)
    expect hue_at(tab, 2.5, -0.87) == "mint"
  }
}

test "random clicks and keys break nothing" {
  set_time_limit(120s)
  tab = open_game()
  tab.set_frame_rate(2)
  tab.run_random_steps(60)
}

test "the gun and the end of its line of fire are painted where it's aimed" {
  tab = open_game()
  set_gun(tab, 270, 20, 2)

  // From the left, clockwise is up. The second row's first atom is at (-1.93, -1.75), and a
  // line that's 0.25 above it comes within one width at x = -2.9. The ring there has a radius of
  // 0.4.
  expect hue_at(tab, -6.45, -2.0) == "mint" and hue_at(tab, -6.45, 2.0) == "dark"
  expect hue_at(tab, -2.9, -2.4) == "mint"
}

// The cue's arrow points straight out from the gap.
fn shows_cue(tab: BrowserTab) -> Bool { hue_at(tab, 3.75, -1.3) == "rgb(255 255 255)" }

test "the first cue comes back when a miss is undone" {
  tab = open_game()
  fire_and_watch(tab, miss)
  tab.click("Undo")
  expect shows_cue(tab)
}

// These are on the cue, the gap, the rim, and the gun in both of its places.
fn hues(tab: BrowserTab) -> List<Text> {
  [(3.75, -1.3), (2.5, -0.87), (0.0, 7.0), (6.0, -3.6), (6.58, -2.39)].map(
    ((x, y)) => hue_at(tab, x, y)
  )
}

test "after any move, the canvas already has what painting it afresh would give" {
  set_time_limit(120s)
  tab = open_game()
  (bearing, offset) = each((0, 60), (70, 0))
  set_gun(tab, bearing, offset, 2)
  for move in ["f", "escape", "r", "escape", "z", "f", "escape", "Start over", "z", "z"] {
    if move == "Start over" { tab.click(move) } else { tab.press(move) }
    if caption(tab).contains("Click the chamber") { continue }

    painted = hues(tab)
    for key in ["w", "s"] { tab.press(key) }
    expect hues(tab) == painted
  }
}
