// Helpers that use the workshop and read it back, for the page's tests to share.
import test_tabs { BrowserTab, css }
import ./player { open_game, open_puzzle, pixels }
import ./point { Point }
import ./shot { chamber_radius }
import ./stored { saved_draft }

pub fn make_from(number: Int) -> BrowserTab {
  tab = open_game()
  open_puzzle(tab, number)
  tab.click("Make a puzzle")
  tab
}

pub fn draft_atoms(tab: BrowserTab) -> List<Point> { saved_draft(tab).setup.atoms }

fn pixels_of(tab: BrowserTab, place: Point) -> (F64, F64) {
  pixels(tab, place.vector().x, place.vector().y, radius: chamber_radius(draft_atoms(tab)))
}

pub fn click_in_draft(tab: BrowserTab, place: Point) {
  (across, down) = pixels_of(tab, place)
  tab.point_at(css("canvas"), across, down)
  tab.pointer_down()
  tab.pointer_up()
}

pub fn tap_in_draft(tab: BrowserTab, place: Point) {
  (across, down) = pixels_of(tab, place)
  tab.finger_down(css("canvas"), across, down)
  tab.finger_up()
}

pub fn enter_goal(tab: BrowserTab, goal: Str) {
  tab.type("Goal, in atoms", goal)
  tab.press("enter")
}

pub fn enter_par(tab: BrowserTab, par: Str) {
  tab.type("Par", par)
  tab.press("enter")
}

// The par, or why there's no link.
pub fn standing(tab: BrowserTab) -> Text { tab.texts(css(".sharing p")).join(" ") }

// Copies the link, and returns it as an address on this site.
pub fn copy_link(tab: BrowserTab) -> Text {
  tab.click("Copy link")
  copied = tab.copied() else panic("nothing was copied")
  expect copied == tab.value("Link") and copied.starts_with("http") and copied.size < 2000
  "/#{copied.cut('#').1 else ""}"
}
