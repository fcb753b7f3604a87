import test_tabs { css, wait }
import ./challenge { Challenge }
import ./player {
  books, fire_and_skip, follow, heading, listed_shots, nothing_fired, notices, open_game, open_link,
  open_puzzle, remove_shared, set_gun, shared_list, slide, stars, touch, verdict,
}
import ./samples { address_of, buried_challenge, gap_filler, link_to, miss, push }
import ./stored { edit_save, link_keys, old_list_key, put_save }

with test_tabs

test "the list has each puzzle once, newest first, with its stars, and opens any of them" {
  tab = open_game()
  expect shared_list(tab) == []
  follow(tab, link_to("A"))
  for shot in [miss, push] { fire_and_skip(tab, shot) }
  for title in ["B", "A", "C"] { follow(tab, link_to(title)) }
  expect shared_list(tab)
    == ["C | Par 1 · goal 37", "B | Par 1 · goal 37", "A | Par 1 · goal 37 | ★★"]

  tab.click("Shared puzzles")
  tab.click("A")
  expect heading(tab) == "A" and books(tab)[0] == "2 fired = 1 added + 1 lost"
  tab.click("Undo")
  expect books(tab)[0] == "1 fired = 0 added + 1 lost"
}

test "on a phone, a row's room goes to its title, par and goal" {
  set_time_limit(120s)
  tab = open_game()
  tab.resize(375, 800)
  for (title, par) in [("Buried", 3), ("Year 8, lesson 1: fill the gap", 40)] {
    follow(tab, address_of(Challenge { ..buried_challenge(), title, chosen_par: par }))
  }

  tab.click("Shared puzzles")
  one_line = tab.bounding_box(css(".catalog bdi", text: "Buried")).height
  expect tab.bounding_box(css(".catalog li:first-child bdi")).height < 2.5 * one_line
  for row in 1..=2 {
    expect not tab.overflows_horizontally(css(".catalog li:nth-of-type({row}) small"))
    remove = tab.bounding_box(css(".catalog li:nth-of-type({row}) > button"))
    expect remove.width < tab.bounding_box(css(".catalog li:nth-of-type({row}) .title")).width
  }
}

test "the maker's shots are listed once the player's own have solved it and cooled" {
  tab = open_link(address_of(Challenge { ..buried_challenge(), solution: [miss, push] }))
  set_gun(tab, 90, 0, 5)
  tab.click("Fire")
  wait(300ms)
  expect listed_shots(tab) == []
  tab.press("escape")
  tab.click("Start over")
  expect listed_shots(tab) == ["0°, 6.0 off center, speed 9", "90°, 0.0 off center, speed 5"]
  open_puzzle(tab, 4)
  expect listed_shots(tab) == []
}

test "Remove asks first, and forgets just that puzzle, with its stars and its Undo" {
  tab = open_game()
  for title in ["A", "B"] {
    follow(tab, link_to(title))
    fire_and_skip(tab, push)
  }

  remove_shared(tab, "A", answer: "Cancel")
  expect shared_list(tab).size == 2
  remove_shared(tab, "A")
  expect shared_list(tab) == ["B | Par 1 · goal 37 | ★★★"] and heading(tab) == "B"
  follow(tab, link_to("A"))
  expect shared_list(tab)[0] == "A | Par 1 · goal 37"
  expect books(tab)[0] == nothing_fired and tab.is_disabled("Undo")
}

test "two tabs share a puzzle, and both go to the first of the nine when it's removed" {
  set_time_limit(120s)
  first = open_game()
  fire_and_skip(first, gap_filler)
  follow(first, link_to("A"))
  fire_and_skip(first, miss)
  open_puzzle(first, 2)
  first.reload()
  expect heading(first) == "Chipped"

  second = open_link(link_to("A"))
  expect shared_list(second).size == 1 and books(second)[0] == "1 fired = 0 added + 1 lost"
  edit_save(second, link_keys(second)[0], `"fired":1`, `"fired":2`, :reloaded)
  expect books(second)[0] == nothing_fired
  expect second.texts(css(".brief .alert"))
    == ["This puzzle's saved crystal was damaged, so it has started afresh."]

  follow(first, link_to("A"))
  fire_and_skip(second, push)
  expect books(first)[0] == "1 fired = 1 added + 0 lost" and first.count(css(".brief .alert")) == 0

  remove_shared(first, "A")
  for tab in [first, second] {
    expect heading(tab) == "One gap" and stars(tab, 1) == 3
    expect verdict(tab) == ["Flawless in 1 shot! Par is 1."]
    tab.reload()
    expect shared_list(tab) == [] and heading(tab) == "One gap"
  }
}

test "a move in a puzzle that was removed while its tab slept doesn't land in another" {
  set_time_limit(120s)
  tab = open_game()
  for shot in [miss, miss] { fire_and_skip(tab, shot) }
  tab.click("Undo")
  follow(tab, link_to("A"))
  for shot in [miss, miss] { fire_and_skip(tab, shot) }
  tab.click("Undo")

  put_save(tab, link_keys(tab)[0], none, :unheard)
  move = each("Fire", "Undo", "Redo", "Start over", "pull")
  if move == "pull" {
    touch(tab, 0.0, 0.0)
    slide(tab, 2.0, 0.0)
    tab.finger_up()
  } else {
    tab.click(move)
  }

  tab.press("escape")
  expect heading(tab) == "One gap" and books(tab)[0] == "1 fired = 0 added + 1 lost"
}

test "a puzzle whose start is damaged is dropped, and the page says so until that's dismissed" {
  tab = open_link(link_to("A"))
  fire_and_skip(tab, push)
  follow(tab, link_to("B"))
  first_x = `"goal":37,"atoms":[{"x":`
  edit_save(tab, link_keys(tab)[0], first_x, first_x + `-99999,"was":`, :reloaded)
  expect heading(tab) == "One gap" and shared_list(tab) == ["A | Par 1 · goal 37 | ★★★"]

  follow(tab, link_to("C"))
  tab.reload()
  expect notices(tab).size == 1 and notices(tab)[0].contains("has been dropped")
  tab.click("Dismiss")
  tab.reload()
  expect notices(tab) == []
}

test "a list that can't be read at all is dropped with a sentence, and costs the nine nothing" {
  tab = open_game()
  fire_and_skip(tab, gap_filler)
  put_save(tab, old_list_key, "not a save", :heard)
  follow(tab, link_to("A"))
  expect notices(tab).size == 1 and stars(tab, 1) == 3
  tab.click("Dismiss")
  expect notices(tab) == [] and tab.stored(:local, "{old_list_key}.replaced") == "not a save"
}

test "a link's save that can't be read at all is dropped with a sentence, and costs no other" {
  tab = open_link(link_to("A"))
  follow(tab, link_to("B"))
  put_save(tab, link_keys(tab)[0], "not a save", :heard)
  expect heading(tab) == "One gap" and shared_list(tab) == ["A | Par 1 · goal 37"]

  follow(tab, link_to("B"))
  tab.reload()
  expect notices(tab).size == 1 and shared_list(tab).size == 2
  tab.click("Dismiss")
  tab.reload()
  expect notices(tab) == [] and link_keys(tab).size == 2
}
