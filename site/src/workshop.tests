import test_tabs { BrowserTab, css }
import ./cluster { Cluster }
import ./maker { click_in_draft, draft_atoms, make_from, enter_goal, tap_in_draft }
import ./player {
  books, caption, expect_picture_of, fire_and_skip, goals, heading, hue_at, notices, open_game,
  open_puzzle, point_at, readings,
}
import ./samples { at, miss, played }
import ./shot { Shot }
import ./stored { Delivery, draft_key, edit_save, put_save, saved_cluster, saved_draft }
import ./vector { Vector }

with test_tabs

test "a draft has the open puzzle's very atoms and its goal, with no gun, and none is pale green" {
  tab = open_game()
  open_puzzle(tab, 5)
  fire_and_skip(tab, Shot { bearing: 161, offset: 5, speed: 3 })
  tab.click("Make a puzzle")
  seam = played(:seam, [(161, 5, 3)])
  expect heading(tab) == "My puzzle" and draft_atoms(tab) == seam.atoms
  expect goals(tab) == ["No holes", "9 atoms on a seam", "43 atoms, 42 needed"]
  expect_picture_of(tab, Cluster.exactly(seam.atoms))

  for key in ["f", "w", "h", "r"] { tab.press(key) }
  expect tab.count("Fire") == 0 and draft_atoms(tab) == seam.atoms
  click_in_draft(tab, seam.atoms[0])
  expect draft_atoms(tab).size == 42 and saved_cluster(tab, :seam) == seam
  open_puzzle(tab, 5)
  expect readings(tab) == ["3 · gentle", "161°", "0.5"]
}

test "a click or a tap fills a hole and removes an atom, and Undo and Redo step through that" {
  set_time_limit(120s)
  tab = make_from(1)
  (is_finger, width) = each((false, 1280), (true, 1280), (true, 375))
  tab.resize(width, 800)
  start = draft_atoms(tab)
  hole = editing.open_spots(start)[0].plus(Point { x: 300, y: 0 })
  if is_finger { tap_in_draft(tab, hole) } else { click_in_draft(tab, hole) }
  expect goals(tab) == ["No holes", "No seams", "37 of 37 atoms"]

  whole = draft_atoms(tab)
  if is_finger { tap_in_draft(tab, whole[1]) } else { click_in_draft(tab, whole[1]) }
  expect goals(tab) == ["1 hole to fill", "No seams", "36 of 37 atoms"]
  chipped = draft_atoms(tab)
  for (button, atoms) in [("Undo", whole), ("Undo", start), ("Redo", whole), ("Redo", chipped)] {
    tab.click(button)
    expect draft_atoms(tab) == atoms
  }

  expect_picture_of(tab, Cluster.exactly(chipped))
  expect not tab.overflows_horizontally(css("html"))
}

// Presses Tab until the button has the focus, and then Enter.
fn activate(tab: BrowserTab, button: Str) {
  for _ in 0..20 {
    if not tab.is_focused(button) { tab.press("tab") }
  }

  expect tab.is_focused(button)
  tab.press("enter")
}

test "the same edits can be made by keys alone" {
  set_time_limit(120s)
  tab = open_game()
  tab.resize(375, 800)
  tab.press("x")
  activate(tab, "Make a puzzle")
  tab.press("x")
  expect goals(tab)[2] == "36 of 37 atoms"

  tab.press("n")
  expect caption(tab) == "This is a hole, beside 4 atoms. A click or X fills it."
  tab.press("x")
  expect goals(tab) == ["No holes", "No seams", "37 of 37 atoms"]
  expect caption(tab)
    == "This atom has 4 neighbors, with none out of line. A click or X removes it."

  // The new atom is the last, and the eighteen open spots come before the first.
  whole = draft_atoms(tab)
  tab.press("n")
  expect caption(tab) == "This is an open spot, beside 2 atoms. A click or X fills it."
  for _ in 0..19 { tab.press("n") }
  tab.press("x")
  chipped = editing.apply(whole, :remove(whole[1]))
  expect draft_atoms(tab) == chipped and caption(tab).starts_with("This is a hole")

  tab.press("z")
  expect draft_atoms(tab) == whole and caption(tab).starts_with("Click or tap")
  tab.press("y")
  expect draft_atoms(tab) == chipped
}

test "a drag edits nothing, and nor does a click that's far from any atom or spot" {
  tab = make_from(9)
  point_at(tab, 0.0, 0.0)
  tab.pointer_down()
  point_at(tab, 1.0, 0.0)
  tab.pointer_up()
  click_in_draft(tab, Point { x: 1700, y: 0 })
  expect goals(tab)[2] == "7 of 37 atoms" and tab.is_disabled("Undo")
}

test "a seed that loses its middle atom topples into just the shape that it always has" {
  tab = make_from(9)
  click_in_draft(tab, at(0, 0))
  expect draft_atoms(tab)
    == [at(-369, -337), at(583, -639), at(-1322, -35), at(1321, 35), at(-584, 639), at(369, 337)]
}

test "the seed has six open spots, and its last atom can't be removed" {
  tab = make_from(9)
  for n in 0..12 {
    ring = Vector { x: 1.732 + 0.31 }.turned(30.0 * F64(n))
    expect (hue_at(tab, ring.x, ring.y) == "dark") == (n % 2 == 0)
  }

  for _ in 0..7 { click_in_draft(tab, draft_atoms(tab)[0]) }
  expect goals(tab)[2] == "1 of 37 atoms"
  expect caption(tab) == "That edit was refused, because a crystal needs at least one atom."
  tab.click("Undo")
  expect goals(tab)[2] == "2 of 37 atoms" and not caption(tab).contains("refused")
}

test "a title or a goal that breaks a limit isn't taken, and nor is the part that came first" {
  tab = make_from(9)
  for goal in ["0", "151", "", "4.5"] {
    enter_goal(tab, goal)
    expect tab.texts(css("label small")) == ["A goal is 1 to 150 atoms, so it's still 37."]
  }

  enter_goal(tab, "150")
  for title in ["", "a".repeat(41)] {
    tab.type("Title", title)
    expect heading(tab) == "My puzzle" and saved_draft(tab).title == "My puzzle"
    expect tab.texts(css("label small"))
      == ["A title has 1 to 40 characters, so it's still “My puzzle”."]
  }

  tab.type("Title", "🙂".repeat(40))
  tab.reload()
  expect heading(tab) == "🙂".repeat(40) and goals(tab)[2] == "7 of 150 atoms"
}

test "typing a title sets off no shortcut" {
  tab = make_from(9)
  click_in_draft(tab, draft_atoms(tab)[0])
  tab.type("Title", "znxpf z")
  expect goals(tab)[2] == "6 of 37 atoms" and heading(tab) == "znxpf z"
}

test "replacing the draft asks first, and Workshop goes back to it, with its Undo" {
  tab = make_from(9)
  tab.type("Title", "Mine")
  click_in_draft(tab, draft_atoms(tab)[0])
  open_puzzle(tab, 4)
  tab.click("Make a puzzle")
  tab.click("Cancel")
  expect heading(tab) == "Buried"
  tab.click("Workshop")
  tab.click("Undo")
  expect heading(tab) == "Mine" and goals(tab)[2] == "7 of 37 atoms"

  open_puzzle(tab, 9)
  tab.click("Make a puzzle")
  tab.click("Replace it")
  expect heading(tab) == "My puzzle" and tab.is_disabled("Redo")
}

test "two tabs share the draft, and neither undoes or builds on what it hasn't seen" {
  first = make_from(9)
  second = open_game()
  click_in_draft(first, draft_atoms(first)[0])
  click_in_draft(second, draft_atoms(second)[0])
  expect goals(first)[2] == "5 of 37 atoms" and first.is_disabled("Undo")

  five = second.stored(:local, draft_key)
  second.click("Undo")
  put_save(first, draft_key, five, :unheard)
  click_in_draft(first, draft_atoms(first)[0])
  expect goals(first)[2] == "5 of 37 atoms" and first.stored(:local, draft_key) == five
}

test "a draft whose atoms are damaged is dropped, with a sentence, and costs nothing else" {
  tab = open_game()
  fire_and_skip(tab, miss)
  tab.click("Make a puzzle")
  edit_save(tab, draft_key, `"x":-`, `"x":-9`, each(Delivery.reloaded, :heard))
  expect heading(tab) == "One gap" and books(tab)[0] == "1 fired = 0 added + 1 lost"
  expect notices(tab) == ["Your draft's save was damaged, so it has been dropped."]
  tab.click("Dismiss")
  expect notices(tab) == [] and tab.count("Workshop") == 0
}
