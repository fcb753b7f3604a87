import json
import test_tabs { BrowserTab, css, wait }
import ./maker { draft_key, make_from, saved_draft }
import ./player { books, fire_and_skip, nothing_fired, notices, open_puzzle }
import ./samples { miss, push, stray }
import ./shot { Shot }

with test_tabs

// Its solution is one push, and the try in progress is one miss.
fn tried_twice() -> BrowserTab {
  tab = make_from(4)
  tab.click("Try it")
  fire_and_skip(tab, push)
  tab.click("Start over")
  fire_and_skip(tab, miss)
  tab
}

// The page finds the change at a reload, or hears of it from another tab.
fn swap_saved(tab: BrowserTab, from: Shot, to: Shot) {
  text = tab.stored(:local, draft_key) else panic("nothing was saved")
  is_heard = each(false, true)
  tab.store(:local, draft_key, text.replace(json.encode(from), json.encode(to)), is_heard: is_heard)
  if not is_heard { tab.reload() }
  wait(1s)
}

test "a draft that nobody has touched passes, wherever the player goes" {
  tab = tried_twice()
  before = saved_draft(tab)
  for button in ["Workshop", "Try it"] {
    tab.click(button)
    wait(1s)
  }

  expect saved_draft(tab) == before and tab.is_enabled("Undo")
}

test "a saved solution that doesn't solve the draft is dropped, and the try is kept" {
  tab = tried_twice()
  tab.click("Workshop")
  wait(1s)
  swap_saved(tab, push, stray)
  expect tab.is_disabled("Copy link") and saved_draft(tab).run.shots == [miss]

  open_puzzle(tab, 1)
  tab.reload()
  expect notices(tab).size == 1 and notices(tab)[0].contains("solution was damaged")
  tab.click("Dismiss")
  expect notices(tab) == []
}

test "a saved try whose shots don't lead to its cluster starts afresh, and the solution is kept" {
  tab = tried_twice()
  wait(1s)
  swap_saved(tab, miss, stray)
  expect books(tab)[0] == nothing_fired and tab.is_disabled("Undo")
  expect tab.has_text(css(".brief"), "started afresh") and saved_draft(tab).solution() == [push]
}
