// Choosing the par in the workshop.
import test_tabs { BrowserTab, css, wait }
import ./maker { click_in_draft, draft_atoms, enter_goal, enter_par, make_from, standing }
import ./player {
  books, fire_and_skip, heading, listed_shots, notices, open_game, open_link, open_puzzle,
  shared_list, verdict,
}
import ./samples { gentlest, miss, push }
import ./shot { Shot }
import ./stored { draft_key, edit_save, saved_draft }

with test_tabs

// Plays the draft from its start, and goes back to the workshop.
fn solve(tab: BrowserTab, shots: [Shot]) {
  tab.click("Try it")
  if tab.is_enabled("Start over") { tab.click("Start over") }
  for shot in shots { fire_and_skip(tab, shot) }
  tab.click("Back to the workshop")
}

fn solved_buried() -> BrowserTab {
  tab = make_from(4)
  tab.type("Title", "Buried")
  solve(tab, [push])
  tab
}

// The row that the draft's link gives another browser.
fn row_from_link(tab: BrowserTab) -> Text {
  shared_list(open_link(maker.copy_link(tab), browser: "other"))[0]
}

test "a chosen par is given by the workshop, the try and the link, and changes nothing else" {
  set_time_limit(120s)
  tab = solved_buried()
  tab.resize(each(1280, 375), 800)
  expect tab.value("Par") == "" and standing(tab) == "Your solution sets the par at 1."
  enter_par(tab, "3")
  expect standing(tab) == "You've set the par at 3."
  expect listed_shots(tab) == ["90°, 0.0 off center, speed 5"]
  expect row_from_link(tab) == "Buried | Par 3 · goal 37"
  expect not tab.overflows_horizontally(css("html"))

  tab.click("Try it")
  expect books(tab)[0] == "1 fired = 1 added + 0 lost" and tab.is_enabled("Undo")
  expect verdict(tab) == ["Flawless in 1 shot! Par is 3."]
  expect tab.has_text(css(".lesson"), "Solve it in 3 shots at most")
}

test "only a whole number from 1 to 40 is taken, and an empty field gives the par back" {
  tab = solved_buried()
  rule = "A par is a whole number from 1 to 40, so it's still"
  enter_par(tab, "41")
  expect tab.texts(css("label small")) == ["{rule} your shortest run."]

  enter_par(tab, "3")
  for text in ["0", "41", "2.5", "few", "-1", "9".repeat(30)] {
    enter_par(tab, text)
    tab.focus("Title")
    expect tab.texts(css("label small")) == ["{rule} 3."]
    expect standing(tab) == "You've set the par at 3."
  }

  for blank in ["", " "] {
    enter_par(tab, "40")
    expect standing(tab) == "You've set the par at 40." and tab.count(css("label small")) == 0
    enter_par(tab, blank)
    expect standing(tab) == "Your solution sets the par at 1." and tab.value("Par") == ""
  }
}

test "the goal and the par are tidied as they're taken, and what's refused goes with the workshop" {
  tab = make_from(4)
  enter_goal(tab, " 040 ")
  enter_par(tab, "+4")
  expect tab.value("Goal, in atoms") == "40" and tab.value("Par") == "4"

  enter_goal(tab, " ")
  enter_par(tab, "4 2")
  tab.focus("Title")
  expect tab.texts(css("label small")) == [
    "A goal is 1 to 150 atoms, so it's still 40.",
    "A par is a whole number from 1 to 40, so it's still 4.",
  ]

  for button in ["Try it", "Workshop"] { tab.click(button) }
  expect tab.value("Goal, in atoms") == "40" and tab.value("Par") == "4"
  expect tab.count(css("label small")) == 0
}

test "a par isn't taken as it's typed, and typing one sets off no shortcut" {
  tab = make_from(9)
  click_in_draft(tab, draft_atoms(tab)[0])
  before = saved_draft(tab)
  tab.focus("Par")
  for key in ["4", "1", "f", "e", "w", "z", "n", "x"] {
    tab.press(key)
    expect saved_draft(tab) == before
  }

  expect tab.value("Par") == "41fewznx"
}

test "a par that's been typed is in the link that the next click copies" {
  tab = solved_buried()
  tab.type("Par", "3")
  expect row_from_link(tab) == "Buried | Par 3 · goal 37"
}

test "a chosen par outlasts a new solution and a reload, is shared by tabs, and ends with its draft" {
  set_time_limit(120s)
  tab = make_from(2)
  enter_par(tab, "5")
  expect tab.is_disabled("Copy link")
  expect standing(tab) == "There's no link until you've tried it and solved it, in 5 shots at most."

  fills = [0, 250, 125].map(bearing => Shot { bearing, offset: 0, speed: 2 })
  solve(tab, [miss] + fills)
  expect listed_shots(tab).size == 4 and standing(tab) == "You've set the par at 5."
  solve(tab, fills)
  tab.reload()
  second = open_game()
  for each_tab in [tab, second] {
    expect listed_shots(each_tab).size == 3 and standing(each_tab) == "You've set the par at 5."
    expect each_tab.value("Par") == "5"
  }

  enter_par(second, "6")
  expect tab.value("Par") == "6"
  open_puzzle(tab, 1)
  for button in ["Make a puzzle", "Replace it"] { tab.click(button) }
  expect tab.value("Par") == "" and second.value("Par") == ""
}

test "a chosen par outlasts an edit, Undo, Redo and a new goal" {
  set_time_limit(120s)
  tab = make_from(9)
  enter_goal(tab, "9")
  enter_par(tab, "4")
  solve(tab, [gentlest, gentlest])
  click_in_draft(tab, draft_atoms(tab)[0])
  expect tab.is_disabled("Copy link") and tab.value("Par") == "4"
  for button in ["Undo", "Redo", "Undo"] { tab.click(button) }
  expect tab.is_enabled("Copy link") and standing(tab) == "You've set the par at 4."

  enter_goal(tab, "8")
  solve(tab, [gentlest])
  expect row_from_link(tab) == "My puzzle | Par 4 · goal 8"
}

test "a par that its maker hasn't met gives no link, until it's met or raised" {
  set_time_limit(120s)
  tab = make_from(4)
  solve(tab, [miss, push])
  enter_par(tab, "1")
  tab.reload()
  wait(1s)
  expect tab.is_disabled("Copy link") and tab.count("Link") == 0
  expect listed_shots(tab).size == 2 and notices(tab) == []
  expect standing(tab)
    == "You've set the par at 1. Your solution takes 2 shots, which is over par. "
      + "Solve it in 1 shot, or raise the par, to get a link."

  enter_par(tab, "2")
  expect row_from_link(tab) == "My puzzle | Par 2 · goal 37"
  enter_par(tab, "1")
  solve(tab, [push])
  expect row_from_link(tab) == "My puzzle | Par 1 · goal 37"
}

test "a par that's chosen in one tab doesn't disturb a shot in another" {
  trying = make_from(4)
  choosing = open_game()
  trying.click("Try it")
  fire_and_skip(trying, miss)
  player.set_gun(trying, 90, 0, 5)
  trying.click("Fire")
  enter_par(choosing, "3")
  expect not player.is_cool(trying)
  trying.press("escape")
  expect verdict(trying) == ["Flawless in 2 shots! Par is 3."] and trying.is_enabled("Undo")
}

test "a draft whose par is damaged is dropped, with a sentence" {
  tab = make_from(4)
  enter_par(tab, "3")
  edit_save(tab, draft_key, `"chosen_par":3`, `"chosen_par":41`, :heard)
  expect heading(tab) == "One gap"
  expect notices(tab) == ["Your draft's save was damaged, so it has been dropped."]
}
