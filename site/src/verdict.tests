import test_tabs { css, wait }
import ./player {
  books, fire_and_skip, fire_and_watch, goals, open_game, open_puzzle, set_gun, stars, verdict,
}
import ./samples { gap_filler, miss, needle }
import ./shot { Shot }
import ./stored { nine_key, put_save, save_at_seed }

with test_tabs

test "solving a puzzle earns stars, once the cluster has cooled, and offers the next" {
  tab = open_game()
  set_gun(tab, 70, 0, 2)
  tab.click("Fire")
  wait(500ms)
  expect verdict(tab) == [] and stars(tab, 1) == 0

  wait(5s)
  expect verdict(tab) == ["Flawless in 1 shot! Par is 1."]
  expect stars(tab, 1) == 3 and stars(tab, 2) == 0
  tab.click("Next puzzle")
  expect tab.texts(css("h2")) == ["Chipped"] and verdict(tab) == []
}

test "a miss costs a star, which a better try wins back for good" {
  tab = open_game()
  fire_and_watch(tab, miss)
  fire_and_watch(tab, gap_filler)
  expect verdict(tab) == ["Flawless in 2 shots! Par is 1."] and stars(tab, 1) == 2

  tab.click("Start over")
  expect verdict(tab) == [] and stars(tab, 1) == 2
  fire_and_watch(tab, gap_filler)
  fire_and_watch(tab, miss)
  expect verdict(tab) == ["Flawless in 2 shots! Your best is 1."] and stars(tab, 1) == 3
}

test "a dent that isn't pink still leaves its puzzle unsolved, by the seam beside it" {
  tab = open_game()
  open_puzzle(tab, 5)
  fire_and_watch(tab, Shot { bearing: 161, offset: 5, speed: 3 })
  expect goals(tab)[..2] == ["No holes", "9 atoms on a seam"]
  expect verdict(tab) == [] and stars(tab, 5) == 0
}

test "a rare gentle shot does solve the seam, as its lesson allows" {
  tab = open_game()
  open_puzzle(tab, 5)
  expect tab.has_text(css(".lesson"), "Gentle shots rarely move them.")
  fire_and_skip(tab, Shot { bearing: 74, offset: -14, speed: 3 })
  expect stars(tab, 5) == 3
}

test "a needle that's hit from the side is flawless once it has straightened" {
  set_time_limit(120s)
  tab = open_game()
  put_save(tab, nine_key, save_at_seed(needle(50)), :reloaded)
  fire_and_skip(tab, Shot { bearing: 136, offset: 12, speed: 9 })
  expect goals(tab) == ["No holes", "No seams", "57 atoms, 37 needed"]
  expect books(tab)[0] == "51 fired = 50 added + 1 lost"
  expect verdict(tab) == ["Flawless in 51 shots! Your best is 50."]
}
