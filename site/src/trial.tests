// Trying the draft, and what counts as its solution.
import test_tabs { BrowserTab, css, wait }
import ./cluster { Cluster }
import ./flaws
import ./maker { click_in_draft, draft_atoms, enter_goal, make_from }
import ./player {
  books, caption, expect_picture_of, fire_and_skip, goals, heading, hint_is_ready, let_hint_arrive,
  nothing_fired, open_game, open_puzzle, set_gun, stars, verdict,
}
import ./samples { gap_filler, miss, push }
import ./stored { draft_key, edit_save, saved_draft }

with test_tabs

fn try_buried() -> BrowserTab {
  tab = make_from(4)
  tab.click("Try it")
  tab
}

test "misses count, across a reload, and shots that were taken back don't" {
  tab = try_buried()
  fire_and_skip(tab, miss)
  tab.reload()
  fire_and_skip(tab, push)
  expect verdict(tab) == ["Flawless in 2 shots! Par is 2."]
    and tab.count(css(".verdict .stars")) == 0
  expect saved_draft(tab).solution() == [miss, push]

  tab.click("Start over")
  fire_and_skip(tab, miss)
  tab.click("Undo")
  fire_and_skip(tab, push)
  expect saved_draft(tab).solution() == [push]

  tab.click("Start over")
  for shot in [miss, push] { fire_and_skip(tab, shot) }
  expect verdict(tab) == ["Flawless in 2 shots! Par is 1."]
  for button in ["Start over", "Undo", "Undo", "Redo"] { tab.click(button) }
  expect saved_draft(tab).run.shots == [miss, push]

  open_puzzle(tab, 4)
  expect stars(tab, 4) == 0 and books(tab)[0] == nothing_fired
}

test "a try starts with no atom counted as the player's, and Hint aims at its own goal" {
  set_time_limit(120s)
  tab = open_game()
  fire_and_skip(tab, gap_filler)
  tab.click("Make a puzzle")
  expect tab.is_disabled("Try it") and tab.has_text(css(".desk"), "It's solved already")

  enter_goal(tab, "38")
  tab.click("Try it")
  expect books(tab)[0] == nothing_fired
  expect_picture_of(tab, Cluster.exactly(draft_atoms(tab)))
  tab.click("Hint")
  let_hint_arrive(tab)
  expect caption(tab) == hint_is_ready
  for key in ["f", "escape"] { tab.press(key) }
  expect verdict(tab) == ["Flawless in 1 shot! Par is 1."]
}

test "a change of atoms or goal restarts the try, with its Undo, and one of title doesn't" {
  set_time_limit(120s)
  tab = try_buried()
  fire_and_skip(tab, miss)
  is_started_over = each(false, true)
  if is_started_over { tab.click("Start over") }

  tab.click("Workshop")
  change = each("title", "same goal", "goal", "atoms")
  match change {
    "title" => tab.type("Title", "Mine")
    "same goal" => enter_goal(tab, "37")
    "goal" => for goal in ["38", "37"] { enter_goal(tab, goal) }
    else => {
      click_in_draft(tab, draft_atoms(tab)[0])
      tab.click("Undo")
    }
  }

  tab.click("Try it")
  is_kept = change is "title" | "same goal"
  expect tab.is_enabled("Undo") == is_kept
  expect (books(tab)[0] == nothing_fired) == (is_started_over or not is_kept)
}

test "a try follows what another tab does to the draft, even in the middle of a shot" {
  trying = try_buried()
  editing = open_game()
  fire_and_skip(editing, miss)
  expect books(trying)[0] == "1 fired = 0 added + 1 lost"

  editing.click("Workshop")
  set_gun(trying, 90, 0, 5)
  trying.click("Fire")
  enter_goal(editing, "38")
  wait(1s)
  expect books(trying)[0] == nothing_fired and goals(trying)[2] == "36 of 38 atoms"
  expect trying.is_disabled("Undo")

  enter_goal(editing, "37")
  click_in_draft(editing, flaws.find(draft_atoms(editing)).holes[0])
  expect trying.is_disabled("Try it") and heading(trying) == "My puzzle"
}

test "a shot at a draft that changed while its tab slept isn't fired" {
  tab = try_buried()
  edit_save(tab, draft_key, `"goal":37`, `"goal":36`, :unheard)
  fire_and_skip(tab, push)
  expect books(tab)[0] == nothing_fired and goals(tab)[2] == "36 of 36 atoms"
}

test "a try that's damaged starts afresh, says so until the next move, and keeps the solution" {
  tab = try_buried()
  fire_and_skip(tab, push)
  edit_save(tab, draft_key, `"fired":1`, `"fired":2`, :reloaded)
  expect books(tab)[0] == nothing_fired and tab.has_text(css(".brief"), "started afresh")
  fire_and_skip(tab, miss)
  expect tab.count(css(".brief .alert")) == 0 and saved_draft(tab).solution() == [push]
}

test "a goal that's been typed is taken by a press on Try it, even while that's disabled" {
  tab = make_from(9)
  enter_goal(tab, "7")
  tab.type("Goal, in atoms", "8")
  expect tab.is_disabled("Try it")
  (desk, button) = (tab.bounding_box(css(".desk")), tab.bounding_box("Try it"))
  tab.point_at(css(".desk"), button.x - desk.x + 20.0, button.y - desk.y + 10.0)
  tab.pointer_down()
  tab.pointer_up()
  expect goals(tab)[2] == "7 of 8 atoms"
}
