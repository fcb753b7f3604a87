// Tabs that save at the same moment, before either has heard from the other.
import json
import test_tabs { BrowserTab, becomes_true, open_blank_tab, open_tab, wait }
import ./cluster { Cluster }
import ./library { Library }
import ./player {
  books, fire_and_skip, follow, heading, nothing_fired, notices, open_game, open_link,
  remove_shared, shared_list,
}
import ./samples { buried_challenge, link_to, miss, push, titled }
import ./stored { all_that_is_saved, old_list_key, put_save }

with test_tabs

fn row(title: Str) -> Text { "{title} | Par 1 · goal 37" }
fn solved_row(title: Str) -> Text { "{row(title)} | ★★★" }

// Its list is under the one key, as earlier versions saved it. "Pupil 1" was solved, and then
// "Pupil 2" was opened.
fn open_with_old_list() -> BrowserTab {
  var list = Library()
  for title in ["Pupil 1", "Pupil 2"] { list.add(titled(title)) }
  list.keep(titled("Pupil 1").identity(), Cluster.exactly(buried_challenge().atoms).after(push))

  tab = open_game()
  put_save(tab, old_list_key, json.encode(list), :reloaded)
  tab
}

// Another browser, with a copy of all that the tab has saved.
fn open_twin(tab: BrowserTab) -> BrowserTab {
  twin = open_blank_tab(browser: "other")
  for (key, text) in all_that_is_saved(tab) { put_save(twin, key, text, :heard) }
  twin.visit("/")
  twin
}

// Two browsers stand in for the tabs. Each now hears what the other has written since they both had
// `before`. Where both wrote the same key, the second's write came later.
fn exchange(first: BrowserTab, second: BrowserTab, before: [(Text, Text?)]) {
  was = Map.of(before, entry => entry)
  for key in Set.of(first.stored_keys(:local) + second.stored_keys(:local) + was.keys()) {
    (from, to) = if second.stored(:local, key) == (was.get(key) else none) {
      (first, second)
    } else {
      (second, first)
    }

    put_save(to, key, from.stored(:local, key), :heard)
  }
}

test "two links that are saved before either tab hears of the other are both kept" {
  (first, second) = (open_link(link_to("Pupil 1")), open_link(link_to("Pupil 2"), browser: "other"))
  exchange(first, second, [])
  wait(1m)
  expect heading(first) == "Pupil 1" and heading(second) == "Pupil 2"
  expect shared_list(first).sorted() == [row("Pupil 1"), row("Pupil 2")]
  expect shared_list(second) == shared_list(first)
}

test "a link that two tabs have each saved and played is one puzzle, in every move that follows" {
  set_time_limit(120s)
  (first, second) = (open_link(link_to("Pupil 1")), open_link(link_to("Pupil 1"), browser: "other"))
  for shot in [miss, miss] { fire_and_skip(first, shot) }
  fire_and_skip(second, push)
  for (key, text) in all_that_is_saved(second) { put_save(first, key, text, :heard) }
  expect shared_list(first) == [solved_row("Pupil 1")]
  expect books(first)[0] == "1 fired = 1 added + 0 lost" and first.is_disabled("Undo")

  first.click("Start over")
  first.reload()
  expect books(first)[0] == nothing_fired and shared_list(first) == [solved_row("Pupil 1")]
  remove_shared(first, "Pupil 1")
  first.reload()
  expect shared_list(first) == []
}

test "ten links that are opened with no pause each keep their tab, and are all listed" {
  set_time_limit(180s)
  titles = List.filled_by(10, index => "Pupil {index + 1}")
  tabs = titles.map(title => open_tab(link_to(title)))
  expect becomes_true(30s, () => tabs.all(tab => tab.address() == "/"))
  wait(1m)
  expect tabs.map(heading) == titles
  expect shared_list(open_game()).sorted() == titles.map(title => row(title)).sorted()
}

test "an old list keeps its order and stars, and what's removed from it stays removed" {
  set_time_limit(120s)
  first = open_with_old_list()
  expect shared_list(first) == [row("Pupil 2"), solved_row("Pupil 1")]

  (before, twin) = (all_that_is_saved(first), open_twin(first))
  for tab in [first, twin] { follow(tab, link_to("Pupil 3")) }
  exchange(first, twin, before)
  expect shared_list(first) == [row("Pupil 3"), row("Pupil 2"), solved_row("Pupil 1")]

  second = open_link(link_to("Pupil 1"))
  expect books(second)[0] == "1 fired = 1 added + 0 lost"
  remove_shared(first, "Pupil 1")
  expect heading(second) == "One gap"
  for tab in [first, second] {
    tab.reload()
    expect shared_list(tab) == [row("Pupil 3"), row("Pupil 2")] and notices(tab) == []
  }

  remove_shared(first, "Pupil 3")
  second.reload()
  expect shared_list(second) == [row("Pupil 2")]
}

type Move = open | solve | remove

test "whatever another tab is doing meanwhile, opening a link only adds its own puzzle" {
  set_time_limit(240s)
  opener = open_with_old_list()
  follow(opener, link_to("Pupil 3"))
  (before, other) = (all_that_is_saved(opener), open_twin(opener))
  follow(opener, link_to("Pupil 4"))

  // These are in the old list, saved since, being opened, and new to both tabs.
  title = each("Pupil 2", "Pupil 3", "Pupil 4", "Pupil 5")
  move = each(Move.all)
  follow(other, link_to(title))
  if move == :solve { fire_and_skip(other, push) }
  if move == :remove { remove_shared(other, title) }

  var expected: List<Text> = [solved_row("Pupil 1"), row("Pupil 2"), row("Pupil 3"), row("Pupil 4")]
  expected.retain(listed => listed != row(title))
  if move == :solve { expected.push(solved_row(title)) }
  if move == :open or (move == :remove and title == "Pupil 4") { expected.push(row(title)) }

  if each(false, true) { exchange(opener, other, before) } else { exchange(other, opener, before) }
  expect heading(opener) == "Pupil 4"
  expect heading(other) == (if move == :remove { "One gap" } else { title })
  expect shared_list(opener).sorted() == expected.sorted() and notices(opener) == []
  other.reload()
  expect shared_list(other) == shared_list(opener)
}
