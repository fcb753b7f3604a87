import test_tabs { css, wait }
import ./player {
  books, expect_picture_of, fire_and_skip, fire_and_watch, goals, nothing_fired, open_game,
  open_puzzle, set_gun, stars, verdict,
}
import ./cluster { Cluster }
import ./point { from_picture }
import ./puzzles { Puzzle }
import ./samples { gap_filler, miss, needle, stray }
import ./shot { Shot }
import ./stored { edit_save, nine_key, put_save, save_at_seed }

with test_tabs

test "solving a puzzle earns stars, once the cluster has cooled, and offers the next" {
  tab = open_game()
  set_gun(tab, 70, 0, 2)
  tab.click("Fire")
  wait(500ms)
  expect verdict(tab) == [] and stars(tab, 1) == 0

  wait(5s)
  expect verdict(tab) == ["Flawless in 1 shot! Par is 1."]
  expect stars(tab, 1) == 3 and stars(tab, 2) == 0
  tab.click("Next puzzle")
  expect tab.texts(css("h2")) == ["Chipped"] and verdict(tab) == []
}

test "a miss costs a star, which a better try wins back for good" {
  tab = open_game()
  fire_and_watch(tab, miss)
  fire_and_watch(tab, gap_filler)
  expect verdict(tab) == ["Flawless in 2 shots! Par is 1."] and stars(tab, 1) == 2

  tab.click("Start over")
  expect verdict(tab) == [] and stars(tab, 1) == 2
  fire_and_watch(tab, gap_filler)
  fire_and_watch(tab, miss)
  expect verdict(tab) == ["Flawless in 2 shots! Your best is 1."] and stars(tab, 1) == 3
}

test "a dent that isn't pink still leaves its puzzle unsolved, by the seam beside it" {
  tab = open_game()
  open_puzzle(tab, 5)
  fire_and_watch(tab, Shot { bearing: 161, offset: 5, speed: 3 })
  expect goals(tab)[..2] == ["No holes", "9 atoms on a seam"]
  expect verdict(tab) == [] and stars(tab, 5) == 0
}

test "a rare gentle shot does solve the seam, as its lesson allows" {
  tab = open_game()
  open_puzzle(tab, 5)
  expect tab.has_text(css(".lesson"), "Gentle shots rarely move them.")
  fire_and_skip(tab, Shot { bearing: 74, offset: -14, speed: 3 })
  expect stars(tab, 5) == 3
}

test "a needle that's hit from the side is flawless once it has straightened" {
  set_time_limit(120s)
  tab = open_game()
  put_save(tab, nine_key, save_at_seed(needle(50)), :reloaded)
  fire_and_skip(tab, Shot { bearing: 136, offset: 12, speed: 9 })
  expect goals(tab) == ["No holes", "No seams", "57 atoms, 37 needed"]
  expect books(tab)[0] == "51 fired = 50 added + 1 lost"
  expect verdict(tab) == ["Flawless in 51 shots! Your best is 50."]
}

test "a reload keeps the stars and each puzzle's cluster, even in the middle of a shot" {
  tab = open_game()
  fire_and_watch(tab, gap_filler)
  open_puzzle(tab, 7)
  set_gun(tab, 123, -7, 9)
  tab.click("Fire")
  tab.reload()
  expect tab.texts(css("h2")) == ["Three grains"] and stars(tab, 1) == 3
  expect_picture_of(tab, Puzzle.three_grains.start()
    .after(Shot { bearing: 123, offset: -7, speed: 9 }))

  open_puzzle(tab, 1)
  expect books(tab)[0] == "1 fired = 1 added + 0 lost"
}

test "a shot that was undone stays undone after a reload" {
  tab = open_game()
  fire_and_watch(tab, stray)
  tab.click("Undo")
  tab.reload()
  expect goals(tab)[2] == "36 of 37 atoms"
}

test "a puzzle that was started over is still fresh after a reload" {
  tab = open_game()
  fire_and_watch(tab, stray)
  tab.click("Start over")
  tab.reload()
  expect goals(tab)[2] == "36 of 37 atoms"
}

test "two tabs that fire at once keep each other's stars" {
  (first, second) = (open_game(), open_game())
  open_puzzle(second, 5)
  set_gun(first, 70, 0, 2)
  set_gun(second, 45, 0, 7)
  first.click("Fire")
  second.click("Fire")
  first.reload()
  expect stars(first, 1) == 3 and stars(first, 5) == 3
}

test "a saved cluster whose books don't balance is set aside" {
  tab = open_game()
  fire_and_watch(tab, stray)
  edit_save(tab, nine_key, `"fired":1`, `"fired":5`, :heard)
  tab.reload()
  expect books(tab)[0] == nothing_fired
}

test "the game goes on when nothing can be saved" {
  tab = open_game()
  tab.set_storage_full(true)
  fire_and_watch(tab, gap_filler)
  expect verdict(tab) == ["Flawless in 1 shot! Par is 1."]
}

test "a full chamber takes no more atoms, and says so" {
  set_time_limit(120s)
  rows = List.filled_by(13, row => " ".repeat(row % 2) + "o ".repeat(12))
  tab = open_game()
  put_save(tab, nine_key, save_at_seed(Cluster(from_picture(rows.join("\n"))[..149])), :reloaded)
  set_gun(tab, 0, 0, 2)
  tab.click("Fire")
  tab.press("escape")
  tab.press("f")
  wait(1s)
  expect books(tab)[0] == "1 fired = 1 added + 0 lost"
  expect tab.texts(css(".caption")) == ["The chamber is full, at 150 atoms."]
}
