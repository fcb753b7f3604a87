// Helpers that play the page and read it back, for its tests to share.
import test_tabs { BrowserTab, TestColor, becomes_true, css, open_blank_tab, open_tab }
import ./cluster { Cluster }
import ./flaws
import ./shot { Shot, chamber_radius }

pub const nothing_fired = "0 fired = 0 added + 0 lost"
pub const first_aim: List<Text> = ["2 · gentle", "320°", "0.0"]

pub const usual_caption = "Press on your target, pull back like a slingshot, and let go."
pub const about_the_middle = "This atom has 6 neighbors, with none out of line."
pub const hint_is_coming = "Trying shots on a copy of your cluster…"
pub const hint_is_ready = "The gun is aimed at a shot that helps. Press Fire."

pub fn open_puzzle(tab: BrowserTab, number: Int) {
  tab.click(css("[role=tab]:nth-of-type({number})"))
}

pub fn goals(tab: BrowserTab) -> List<Text> { tab.texts(css(".goals li")) }

// Turns a position in the chamber into pixels from the canvas's corner.
pub fn pixels(tab: BrowserTab, x: F64, y: F64, radius: F64 = 7.0) -> (F64, F64) {
  half = tab.bounding_box(css("canvas")).width / 2.0
  (half + x * half / (radius + 1.25), half + y * half / (radius + 1.25))
}

pub fn expect_picture_of(tab: BrowserTab, cluster: Cluster) {
  radius = chamber_radius(cluster.atoms)
  found = flaws.find(cluster.atoms)
  for hole in found.holes {
    expect hue_at(tab, hole.vector().x, hole.vector().y, radius: radius) == "pink"
  }

  for index, atom in cluster.atoms {
    plain = if index < cluster.originals_left { "blue" } else { "mint" }
    hue = hue_at(tab, atom.vector().x + 0.12, atom.vector().y + 0.12, radius: radius)
    expect hue == (if found.seam_atoms.has(index) { "amber" } else { plain })
  }
}

// Names the color that's painted at a position.
pub fn hue_at(tab: BrowserTab, x: F64, y: F64, radius: F64 = 7.0) -> Text {
  (across, down) = pixels(tab, x, y, radius: radius)
  TestColor { r, g, b, .. } = tab.color_at(css("canvas"), across, down)
  if max(r, max(g, b)) < 90 { return "dark" }
  if r > g + 30 and b > g + 20 { return "pink" }
  if r > b + 60 { return "amber" }
  if g > r + 20 and g > b { return "mint" }
  if b > r + 60 { return "blue" }
  "rgb({r} {g} {b})"
}

pub fn books(tab: BrowserTab) -> List<Text> { tab.texts(css(".books p")) }
pub fn readings(tab: BrowserTab) -> List<Text> { tab.texts(css(".reading")) }

pub fn set_gun(tab: BrowserTab, bearing: Int, offset: Int, speed: Int) {
  tab.type("Direction", "{bearing}")
  tab.type("Off center", "{offset}")
  tab.type("Speed", "{speed}")
}

pub fn is_cool(tab: BrowserTab) -> Bool { tab.attribute("Fire", "aria-disabled") != "true" }

pub fn let_cool(tab: BrowserTab) { expect becomes_true(15s, () => is_cool(tab)) }

// Fires a shot, and waits while its whole film plays.
pub fn fire_and_watch(tab: BrowserTab, shot: Shot) {
  set_gun(tab, shot.bearing, shot.offset, shot.speed)
  tab.click("Fire")
  let_cool(tab)
}

// Fires a shot by the keys, and skips its film, so that no time passes.
pub fn fire_and_skip(tab: BrowserTab, shot: Shot) {
  set_gun(tab, shot.bearing, shot.offset, shot.speed)
  for key in ["f", "escape"] { tab.press(key) }
}

// Painting is what makes these tests slow, so the page gets few frames.
pub fn open_game() -> BrowserTab {
  tab = open_tab("/")
  tab.set_frame_rate(10)
  tab
}

pub fn point_at(tab: BrowserTab, x: F64, y: F64) {
  (across, down) = pixels(tab, x, y)
  tab.point_at(css("canvas"), across, down)
}

pub fn caption(tab: BrowserTab) -> Text { tab.texts(css(".caption")).join("") }

pub fn verdict(tab: BrowserTab) -> List<Text> { tab.texts(css(".verdict p")) }

pub fn stars(tab: BrowserTab, number: Int) -> Int {
  tab.texts(css("[role=tab]:nth-of-type({number}) .earned")).join("").char_count()
}

pub fn touch(tab: BrowserTab, x: F64, y: F64, finger: Int = 1) {
  (across, down) = pixels(tab, x, y)
  tab.finger_down(css("canvas"), across, down, finger: finger)
}

pub fn slide(tab: BrowserTab, x: F64, y: F64, finger: Int = 1) {
  (across, down) = pixels(tab, x, y)
  tab.finger_move(css("canvas"), across, down, finger: finger)
}

pub fn tap_at(tab: BrowserTab, x: F64, y: F64) {
  touch(tab, x, y)
  tab.finger_up()
}

fn is_searching(tab: BrowserTab) -> Bool { tab.attribute("Hint", "aria-busy") == "true" }

// Waits for the search that has been asked for, whatever it finds.
pub fn let_hint_arrive(tab: BrowserTab) {
  expect is_searching(tab)
  expect becomes_true(30s, () => not is_searching(tab))
}

pub fn heading(tab: BrowserTab) -> Text { tab.texts(css(".brief h2")).join("") }
pub fn notices(tab: BrowserTab) -> List<Text> { tab.texts(css(".notice p")) }

// Pastes an address into the tab, and waits until its link has been opened or refused.
pub fn follow(tab: BrowserTab, address: Str) {
  tab.visit(address)
  expect becomes_true(30s, () => tab.address() == "/")
}

pub fn open_link(address: Str, browser: Str = "tab") -> BrowserTab {
  tab = open_blank_tab(browser: browser)
  follow(tab, address)
  tab.set_frame_rate(10)
  tab
}

pub fn listed_shots(tab: BrowserTab) -> List<Text> { tab.texts(css(".shots li")) }

// Each shared puzzle's title, par, goal and stars.
pub fn shared_list(tab: BrowserTab) -> List<Text> {
  tab.click("Shared puzzles")
  rows = List.filled_by(tab.count(css(".catalog li")), index => {
    parts = tab.texts(css(".catalog li:nth-of-type({index + 1}) :is(.title, small, .earned)"))
    parts.filter(part => not part.is_empty()).join(" | ")
  })

  tab.click("Back to the lab")
  rows
}

pub fn remove_shared(tab: BrowserTab, title: Str, answer: Str = "Remove it") {
  tab.click("Shared puzzles")
  tab.click("Remove {title}")
  tab.click(answer)
  tab.click("Back to the lab")
}
