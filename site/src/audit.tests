import json
import test_tabs { BrowserTab, css, wait }
import ./maker { make_from }
import ./player { books, fire_and_skip, nothing_fired, notices, open_puzzle }
import ./samples { miss, push, stray }
import ./stored { Delivery, draft_key, edit_save, saved_draft }

with test_tabs

// Its solution is one push, and the try in progress is one miss.
fn tried_twice() -> BrowserTab {
  tab = make_from(4)
  tab.click("Try it")
  fire_and_skip(tab, push)
  tab.click("Start over")
  fire_and_skip(tab, miss)
  tab
}

test "a draft that nobody has touched passes, wherever the player goes" {
  tab = tried_twice()
  before = saved_draft(tab)
  for button in ["Workshop", "Try it"] {
    tab.click(button)
    wait(1s)
  }

  expect saved_draft(tab) == before and tab.is_enabled("Undo")
}

test "a saved solution that doesn't solve the draft is dropped, and the try is kept" {
  tab = tried_twice()
  tab.click("Workshop")
  wait(1s)
  edit_save(tab, draft_key, json.encode(push), json.encode(stray), each(Delivery.reloaded, :heard))
  wait(1s)
  expect tab.is_disabled("Copy link") and saved_draft(tab).run.shots == [miss]

  open_puzzle(tab, 1)
  tab.reload()
  expect notices(tab).size == 1 and notices(tab)[0].contains("solution was damaged")
  tab.click("Dismiss")
  expect notices(tab) == []
}

test "a saved try whose shots don't lead to its cluster starts afresh, and the solution is kept" {
  tab = tried_twice()
  wait(1s)
  edit_save(tab, draft_key, json.encode(miss), json.encode(stray), each(Delivery.reloaded, :heard))
  wait(1s)
  expect books(tab)[0] == nothing_fired and tab.is_disabled("Undo")
  expect tab.has_text(css(".brief"), "started afresh") and saved_draft(tab).solution() == [push]
}
