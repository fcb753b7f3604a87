import test_tabs { BrowserTab, css, wait }
import ./maker { click_in_draft, draft_atoms, make_from }
import ./player {
  fire_and_skip, follow, goals, open_puzzle, pixels, point_at, readings, tap_at, touch,
}
import ./samples { address_of, buried_challenge, push }
import ./stored { all_that_is_saved }

with test_tabs

const moth_eaten: List<Text> = ["4 holes to fill", "No seams", "57 of 61 atoms"]

test "a double click on Replace it leaves an exact copy" {
  tab = make_from(9)
  open_puzzle(tab, 6)
  tab.click("Make a puzzle")
  tab.double_click("Replace it")
  expect goals(tab) == moth_eaten and tab.is_disabled("Undo")
}

test "a touch with two fingers edits nothing" {
  tab = make_from(6)
  touch(tab, 2.0, 0.0)
  touch(tab, 0.0, 0.0, finger: 2)
  for finger in [2, 1] { tab.finger_up(finger: finger) }
  expect goals(tab) == moth_eaten
}

// Presses at a point of the window, which has to show the target.
fn press_at(tab: BrowserTab, target: Str, x: F64, y: F64, is_finger: Bool) {
  corner = tab.bounding_box(target)
  if is_finger {
    tab.finger_down(target, x - corner.x, y - corner.y)
    tab.finger_up()
  } else {
    tab.point_at(target, x - corner.x, y - corner.y)
    tab.pointer_down()
    tab.pointer_up()
  }
}

// The ways that a press can take something away from in front of the chamber.
type Closing = list | help | listed_puzzle | cancel | outside

// Opens the dialog, and returns what to press to close it, and where.
fn open_dialog(tab: BrowserTab, closing: Closing) -> (Text, F64, F64) {
  (opener, target): (Text, Text) = match closing {
    :list => ("Shared puzzles", "Back to the lab")
    :help => ("How it works", "Back to the lab")
    :listed_puzzle => ("Shared puzzles", css(".catalog .title"))
    :cancel => ("Make a puzzle", "Cancel")
    :outside => ("Shared puzzles", css("dialog"))
  }

  tab.click(opener)
  wait(1s)
  if closing != :outside { tab.focus(target) }
  box = tab.bounding_box(target)

  // On a phone, a button's middle is too far to the left to have an atom behind it.
  down = if closing == :outside { -10.0 } else { 0.3 * box.height }
  (target, box.x + 0.85 * box.width, box.y + down)
}

test "whatever closes a dialog, the rest of a double press does nothing in the chamber" {
  set_time_limit(240s)
  tab = make_from(4)
  follow(tab, address_of(buried_challenge()))
  (is_finger, width, height) = each((false, 1920, 1080), (true, 390, 844))
  tab.resize(width, height)

  var landed = 0
  for closing in Closing.all {
    for place in ["Workshop", css("[role=tab]:nth-of-type(4)")] {
      if closing == :cancel and place == "Workshop" { continue }

      tab.click(place)
      (target, x, y) = open_dialog(tab, closing)
      press_at(tab, target, x, y, is_finger)
      expect tab.count(css("dialog")) == 0

      chamber = tab.bounding_box(css("canvas"))
      if not (chamber.y < y < chamber.y + chamber.height - 4.0) { continue }

      landed += 1
      before = (all_that_is_saved(tab), readings(tab))
      wait(200ms)
      press_at(tab, css("canvas"), x + 3.0, y + 3.0, is_finger)
      expect (all_that_is_saved(tab), readings(tab)) == before
      expect not (is_finger and tab.has_text(css(".footer"), "This "))
    }
  }

  expect landed >= 7
}

test "a double press on Back to the lab keeps the link, and a click a second later still edits" {
  set_time_limit(120s)
  tab = make_from(4)
  tab.click("Try it")
  fire_and_skip(tab, push)
  tab.click("Back to the workshop")
  (is_finger, width, height) = each((false, 1920, 1080), (true, 390, 844))
  tab.resize(width, height)

  (target, x, y) = open_dialog(tab, :list)
  press_at(tab, target, x, y, is_finger)
  press_at(tab, css("canvas"), x, y, is_finger)
  expect draft_atoms(tab).size == 36 and tab.is_enabled("Copy link")
  wait(1s)
  press_at(tab, css("canvas"), x, y, is_finger)
  expect draft_atoms(tab).size == 35
}

test "a click is the rest of a double click only if it's both soon and near" {
  (pause, aside, atoms_left) = each((400ms, 30.0, 36), (600ms, 30.0, 35), (100ms, 50.0, 35))
  tab = make_from(4)
  tab.resize(1920, 1080)
  tab.click("Shared puzzles")
  wait(1s)

  button = tab.bounding_box("Back to the lab")
  (x, y) = (button.x + button.width / 2.0, button.y + button.height / 2.0)
  press_at(tab, "Back to the lab", x, y, false)
  wait(pause)
  press_at(tab, css("canvas"), x + aside, y, false)
  expect draft_atoms(tab).size == atoms_left
}

test "a press in the workshop is a click only with the main button, and if it moves 12 pixels at most" {
  tab = make_from(6)
  drag_from_middle(tab, 13.0)
  expect draft_atoms(tab).size == 57
  point_at(tab, 0.0, 0.0)
  tab.right_click(css("canvas"))
  expect draft_atoms(tab).size == 57
  drag_from_middle(tab, 11.0)
  expect draft_atoms(tab).size == 56
}

fn drag_from_middle(tab: BrowserTab, pixels_right: F64) {
  (across, down) = pixels(tab, 0.0, 0.0)
  tab.point_at(css("canvas"), across, down)
  tab.pointer_down()
  tab.point_at(css("canvas"), across + pixels_right, down)
  tab.pointer_up()
}

test "quick clicks in the chamber each count, even just after a dialog has closed" {
  tab = make_from(6)
  for button in ["Shared puzzles", "Back to the lab"] { tab.click(button) }
  click_in_draft(tab, draft_atoms(tab)[0])
  expect draft_atoms(tab).size == 56

  // The first click takes the middle atom out, and the second fills its hole.
  point_at(tab, 0.0, 0.0)
  tab.double_click(css("canvas"))
  expect draft_atoms(tab).size == 56
  tab.click("Undo")
  expect draft_atoms(tab).size == 55
}

test "wherever a second finger lands, and whichever lifts first, only a lone finger edits" {
  set_time_limit(120s)
  tab = make_from(6)
  for on_the_chamber in [(true, true), (true, false), (false, true)] {
    for order in [[1, 2], [2, 1]] {
      for (finger, is_on_chamber) in [(1, on_the_chamber.0), (2, on_the_chamber.1)] {
        if is_on_chamber {
          touch(tab, F64(2 - finger), 0.0, finger: finger)
        } else {
          tab.finger_down(css(".lesson"), 5.0, 5.0, finger: finger)
        }
      }

      for finger in order { tab.finger_up(finger: finger) }
      expect goals(tab) == moth_eaten
    }
  }

  tap_at(tab, 0.0, 0.0)
  expect goals(tab)[2] == "56 of 61 atoms"
}
