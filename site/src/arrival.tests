import test_tabs { css }
import ./challenge { Challenge }
import ./player {
  books, caption, expect_picture_of, fire_and_skip, follow, goals, heading, hint_is_ready,
  let_hint_arrive, listed_shots, nothing_fired, notices, open_game, open_link, open_puzzle,
  shared_list, stars, verdict,
}
import ./point { Point }
import ./puzzles { Puzzle }
import ./samples { address_of, buried_challenge, gentlest, miss, push }
import ./stored { all_that_is_saved }

with test_tabs

test "a link opens its puzzle, which plays like the nine, with stars of its own" {
  tab = open_link(address_of(buried_challenge()))
  expect heading(tab) == "<b>Año 7</b> & fizzy #1 🙂"
  expect tab.texts(css(".brief .eyebrow")) == ["Shared puzzle · par 1"]
  expect goals(tab) == ["1 hole to fill", "No seams", "36 of 37 atoms"]

  for shot in [miss, push] { fire_and_skip(tab, shot) }
  expect verdict(tab) == ["Flawless in 2 shots! Par is 1."] and tab.count("Next puzzle") == 0
  expect tab.texts(css(".verdict .earned")) == ["★★"]
  expect_picture_of(tab, Puzzle.buried.start().after(miss).after(push))
  for number in 1..=9 { expect stars(tab, number) == 0 }

  for (button, fired) in [("Undo", 1), ("Redo", 2), ("Start over", 0), ("Undo", 2)] {
    tab.click(button)
    expect books(tab)[0].starts_with("{fired} fired")
  }

  tab.reload()
  expect books(tab)[0] == "2 fired = 1 added + 1 lost" and heading(tab).starts_with("<b>")
  open_puzzle(tab, 4)
  expect books(tab)[0] == nothing_fired
}

test "a chosen par decides the stars, and the page still gives the maker's own shots" {
  set_time_limit(120s)
  tab = open_link(address_of(Challenge { ..buried_challenge(), title: "Buried", chosen_par: 3 }))
  expect tab.texts(css(".brief .eyebrow")) == ["Shared puzzle · par 3"]
  expect shared_list(tab) == ["Buried | Par 3 · goal 37"] and listed_shots(tab) == []
  expect tab.has_text(css(".lesson"), "Its maker solved it in 1 shot.")

  for (misses, earned) in [(7, "★"), (6, "★★"), (2, "★★★")] {
    for shot in List.filled(misses, miss) + [push] { fire_and_skip(tab, shot) }
    expect verdict(tab) == ["Flawless in {misses + 1} shots! Par is 3."]
    expect tab.texts(css(".verdict .earned")) == [earned]
    expect listed_shots(tab) == ["90°, 0.0 off center, speed 5"]
    tab.click("Start over")
    tab.reload()
    expect shared_list(tab) == ["Buried | Par 3 · goal 37 | {earned}"]
  }
}

test "a link that's pasted in again resumes its puzzle, and a reload doesn't open it" {
  tab = open_game()
  follow(tab, address_of(buried_challenge()))
  fire_and_skip(tab, miss)
  open_puzzle(tab, 2)
  tab.reload()
  expect heading(tab) == "Chipped"
  follow(tab, address_of(buried_challenge()))
  expect books(tab)[0] == "1 fired = 0 added + 1 lost"
}

test "a link that's cut short anywhere is refused, and the save is as it was" {
  set_time_limit(240s)
  tab = open_game()
  fire_and_skip(tab, miss)
  before = all_that_is_saved(tab)
  with_par = Challenge { ..buried_challenge(), title: "Buried", chosen_par: 3 }
  address = address_of(each(buried_challenge(), with_par))
  for size in "/#A".size..address.size {
    follow(tab, address[..size])
    expect notices(tab) == [refused("it's cut short or can't be read")]
  }

  expect all_that_is_saved(tab) == before and heading(tab) == "One gap"
  follow(tab, address)
  expect notices(tab) == [] and all_that_is_saved(tab) != before
}

fn refused(why: Str) -> Text {
  "That link wasn't opened, because {why}. Nothing has changed."
}

test "a link that's well written but unfair is refused, with the reason" {
  atoms = Puzzle.buried.start().atoms
  crowded = [atoms[1].plus(Point { x: -500, y: 0 })] + atoms[1..]
  over_a_limit = "its title, its goal, its par or its number of shots breaks a limit"
  tab = open_game()
  for (text, why) in [
    (link.forged("A", 37, atoms, [miss]), "its shots don't solve its puzzle"),
    (link.forged("A", 38, atoms, [push]), "its shots don't solve its puzzle"),
    (link.forged("A", 37, crowded, [push]), "its crystal is damaged"),
    (link.forged("A", 37, atoms, List.filled(40, miss) + [push]), over_a_limit),
    (link.forged("Buried", 37, atoms, [push], par: 41), over_a_limit),
    (link.forged("A", 37, atoms, [miss, push], par: 1), "its maker took more shots than its par"),
    (link.forged("A", 7, Puzzle.seed.start().atoms, [gentlest]), "its puzzle starts out solved"),
    ("%E0%A4%", "it's cut short or can't be read"),
  ] {
    follow(tab, "/#{text}")
    expect notices(tab) == [refused(why)] and all_that_is_saved(tab) == []
    tab.click("Dismiss")
    expect notices(tab) == []
  }
}

test "a hint is for one puzzle, even if another has the same cluster" {
  tab = open_link(address_of(buried_challenge()))
  tab.click("Hint")
  let_hint_arrive(tab)
  expect caption(tab) == hint_is_ready
  open_puzzle(tab, 4)
  expect not caption(tab).starts_with("The gun is aimed")
}

test "the keyboard can get back to the nine from a shared puzzle" {
  tab = open_link(address_of(buried_challenge()))
  expect tab.count(css("[role=tab][aria-selected=true]")) == 0
  for key in ["tab", "enter"] { tab.press(key) }
  expect heading(tab) == "One gap"
}
