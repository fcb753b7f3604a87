// A puzzle's whole way, from the workshop to another browser.
import test_tabs { BrowserTab, css }
import ./cluster { Cluster }
import ./editing
import ./flaws
import ./maker { click_in_draft, draft_atoms, enter_goal, make_from, standing }
import ./player {
  books, caption, fire_and_skip, follow, goals, heading, listed_shots, nothing_fired, open_game,
  open_link, open_puzzle, shared_list, stars, verdict,
}
import ./samples { gentlest, link_to, miss, needle, played, push }
import ./shot { Shot }
import ./stored { nine_key, put_save, save_at_seed, saved_cluster, shared_entries }

with test_tabs

fn earned(tab: BrowserTab) -> List<Text> { tab.texts(css(".verdict .earned")) }

fn shared_cluster(tab: BrowserTab) -> Cluster? { shared_entries(tab).first()?.cluster }

fn fire_gently(tab: BrowserTab, times: Int) {
  fire_and_skip(tab, gentlest)
  for _ in 1..times {
    for key in ["f", "escape"] { tab.press(key) }
  }
}

test "a solved draft's link gives another browser the same puzzle, with the same results" {
  set_time_limit(120s)
  tab = make_from(4)
  expect goals(tab) == ["1 hole to fill", "No seams", "36 of 37 atoms"]
  expect tab.is_disabled("Copy link") and standing(tab).starts_with("There's no link until")
  tab.click("Try it")
  for shot in [miss, push] { fire_and_skip(tab, shot) }
  tab.click("Back to the workshop")
  expect standing(tab) == "Your solution sets the par at 2."
  expect listed_shots(tab) == ["0°, 6.0 off center, speed 9", "90°, 0.0 off center, speed 5"]

  for button in ["Try it", "Start over"] { tab.click(button) }
  fire_and_skip(tab, push)
  tab.click("Back to the workshop")
  title = "<b>Año 7</b> & fizzy #1 🙂"
  tab.type("Title", title)
  expect standing(tab) == "Your solution sets the par at 1."
  expect listed_shots(tab) == ["90°, 0.0 off center, speed 5"]

  other = open_link(maker.copy_link(tab), browser: "other")
  expect heading(other) == title and other.texts(css(".brief .eyebrow"))[0].ends_with("par 1")
  expect goals(other) == ["1 hole to fill", "No seams", "36 of 37 atoms"]
  expect listed_shots(other) == []
  for shot in [miss, push] { fire_and_skip(other, shot) }
  expect earned(other) == ["★★"] and books(other)[0] == "2 fired = 1 added + 1 lost"
  expect shared_cluster(other) == played(:buried, [(0, 60, 9), (90, 0, 5)])
  expect listed_shots(other) == ["90°, 0.0 off center, speed 5"]
  for number in 1..=9 { expect stars(other, number) == 0 }
}

test "Undo in the workshop sets the solution aside, and Redo brings it back" {
  tab = make_from(1)
  click_in_draft(tab, flaws.find(draft_atoms(tab)).holes[0])
  expect tab.is_disabled("Try it")
  click_in_draft(tab, draft_atoms(tab)[1])
  tab.click("Try it")
  fire_and_skip(tab, Shot { bearing: 350, offset: 0, speed: 2 })
  expect verdict(tab) == ["Flawless in 1 shot! Par is 1."]
  expect books(tab)[0] == "1 fired = 1 added + 0 lost"

  for button in ["Back to the workshop", "Undo"] { tab.click(button) }
  expect tab.is_disabled("Copy link") and standing(tab).starts_with("The atoms or the goal have")
  expect tab.count("Link") == 0 and listed_shots(tab) == []
  tab.click("Redo")
  expect tab.is_enabled("Copy link") and standing(tab) == "Your solution sets the par at 1."
}

test "one cluster with two goals makes two puzzles" {
  set_time_limit(120s)
  tab = open_game()
  open_puzzle(tab, 5)
  fire_and_skip(tab, Shot { bearing: 161, offset: 5, speed: 3 })
  for button in ["Make a puzzle", "Try it"] { tab.click(button) }
  hard = Shot { bearing: 45, offset: 0, speed: 7 }
  fire_and_skip(tab, hard)
  expect books(tab)[0] == "1 fired = 0 added + 1 lost"
  tab.click("Back to the workshop")
  first = maker.copy_link(tab)

  enter_goal(tab, "44")
  expect tab.is_disabled("Copy link")
  tab.click("Try it")
  expect books(tab)[0] == nothing_fired
  fire_and_skip(tab, hard)
  expect verdict(tab) == []
  tab.click("Start over")
  fire_and_skip(tab, Shot { bearing: 195, offset: 0, speed: 5 })
  tab.click("Back to the workshop")

  other = open_link(first, browser: "other")
  follow(other, maker.copy_link(tab))
  expect shared_list(other) == ["My puzzle | Par 1 · goal 44", "My puzzle | Par 1 · goal 42"]
  expect saved_cluster(tab, :seam) == played(:seam, [(161, 5, 3)])
}

test "forty shots give a link, and forty-one don't" {
  set_time_limit(240s)
  tab = make_from(9)
  enter_goal(tab, "48")
  tab.click("Try it")
  fire_gently(tab, 41)
  expect verdict(tab) == ["Flawless in 41 shots! But 40 is the most that can be shared."]
  tab.click("Back to the workshop")
  expect tab.is_disabled("Copy link")
  expect standing(tab).starts_with("Your try took 41 shots, and 40 is the most.")
  maker.enter_par(tab, "40")
  expect tab.is_disabled("Copy link")
  tab.click("Try it")
  expect verdict(tab) == ["Flawless in 41 shots! Par is 40."]
  tab.click("Back to the workshop")
  maker.enter_par(tab, "")

  enter_goal(tab, "47")
  tab.click("Try it")
  fire_gently(tab, 40)
  tab.click("Back to the workshop")
  expect listed_shots(tab).size == 40
  other = open_link(maker.copy_link(tab), browser: "other")
  expect shared_list(other) == ["My puzzle | Par 40 · goal 47"]
}

test "a needle of 110 atoms fits in a link, and can be grown until the chamber is full" {
  set_time_limit(300s)
  tab = open_game()
  put_save(tab, nine_key, save_at_seed(needle(103)), :reloaded)
  tab.click("Make a puzzle")
  enter_goal(tab, "150")
  maker.enter_par(tab, "40")
  tab.type("Title", "🙂".repeat(40))
  expect goals(tab)[2] == "110 of 150 atoms"
  tab.click("Try it")
  fire_gently(tab, 40)
  tab.click("Back to the workshop")

  other = open_link(maker.copy_link(tab), browser: "other")
  fire_gently(other, 40)
  expect earned(other) == ["★★★"] and heading(other) == "🙂".repeat(40)

  other.click("Make a puzzle")
  full = draft_atoms(other)
  click_in_draft(other, editing.open_spots(full)[0])
  expect caption(other) == "That edit was refused, because the chamber is full, at 150 atoms."
  click_in_draft(other, full.min_by(atom => atom.y) else panic("there are no atoms"))
  expect goals(other)[2] == "149 of 150 atoms"
}

test "every puzzle leads to the list and the workshop, which fit any screen, whatever the title" {
  set_time_limit(120s)
  title = "W".repeat(40)
  tab = open_link(link_to(title))
  tab.click("Make a puzzle")
  tab.type("Title", title)
  tab.click("Try it")
  fire_and_skip(tab, push)
  for (width, height) in [(320, 640), (375, 800), (820, 1100), (1100, 700), (1280, 800)] {
    tab.resize(width, height)
    for button in ["Shared puzzles", title, "Workshop", "Try it"] {
      tab.click(button)
      expect not tab.overflows_horizontally(css("html, dialog"))
    }

    if width >= 1100 { expect tab.bounding_box(css(".lab > header")).height < 70.0 }
  }
}

test "the help explains sharing" {
  tab = open_game()
  tab.click("How it works")
  expect tab.has_text(css("dialog"), "The link holds the whole puzzle")
  expect tab.has_text(css("dialog"), "choose one in the “Par” field")
}
