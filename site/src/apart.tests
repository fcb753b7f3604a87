// Making, opening or removing a puzzle changes no other puzzle's stars or cluster.
import random
import test_tabs { BrowserTab }
import ./cluster { Cluster }
import ./player {
  books, fire_and_skip, follow, heading, notices, open_game, open_link, open_puzzle, remove_shared,
  shared_list,
}
import ./progress { Progress }
import ./puzzles { Puzzle }
import ./samples { link_to, miss, push }
import ./stored { nine_key, shared_entries }

with test_tabs

const titles: List<Text> = ["A", "B"]

// Each puzzle's title, with its saved cluster and record.
fn standings(tab: BrowserTab) -> Map<Text, (Cluster, Int?)> {
  progress = Progress.from_saved(tab.stored(:local, nine_key) else "\{}") else panic("unreadable")
  var found = Map.of(
    [Puzzle.one_gap, Puzzle.buried],
    puzzle => (Text(puzzle.title), (progress.cluster_in(puzzle), progress.best(puzzle))),
  )

  for entry in shared_entries(tab) { found[entry.puzzle.title] = (entry.cluster, entry.best) }
  found
}

fn click_if_there(tab: BrowserTab, button: Str) {
  if tab.count(button) == 1 and tab.is_enabled(button) { tab.click(button) }
}

type Step =
  | open_link
  | remove
  | open_numbered
  | make
  | workshop
  | rearrange
  | try_it
  | shoot
  | undo
  | reload

// Returns the title of the one puzzle that the step may change, if any.
fn take_step(tab: BrowserTab, step: Step, choice: Int) -> Text? {
  (title, open) = (titles[choice], heading(tab))
  is_listed = shared_entries(tab).any(entry => entry.puzzle.title == title)
  match step {
    :open_link => {
      follow(tab, link_to(title))
      if not is_listed { return title }
    }
    :remove => if is_listed {
      remove_shared(tab, title)
      return title
    }
    :open_numbered => open_puzzle(tab, [1, 4][choice])
    :make => for button in ["Make a puzzle", "Replace it"] { click_if_there(tab, button) }
    :workshop => click_if_there(tab, "Workshop")
    :rearrange => for key in ["p", "x"] { tab.press(key) }
    :try_it => for button in ["Workshop", "Try it"] { click_if_there(tab, button) }
    :shoot => if tab.count("Fire") == 1 {
      fire_and_skip(tab, [miss, push][choice])
      return open
    }
    :undo => {
      tab.press("z")
      return open
    }
    :reload => tab.reload()
  }

  none
}

test "whatever two tabs do to one puzzle, the others stay as they were" {
  set_time_limit(180s)
  var rng = random.new(u64(each(1, 2)))
  tabs = [open_game(), open_game()]
  for _ in 0..70 {
    var expected = standings(tabs[0])
    step = if rng.below(4) == 0 { Step.shoot } else { Step.all[rng.below(Step.all.size)] }
    touched = take_step(tabs[rng.below(2)], step, rng.below(2))

    now = standings(tabs[0])
    if touched is some(title) {
      _ = expected.swap_remove(title)
      if now.get(title) is some(standing) { expected[title] = standing }
    }

    expect now == expected
    for tab in tabs {
      if heading(tab) == "My puzzle" { continue }
      (cluster, _) = now.get(heading(tab)) else panic("a tab shows a puzzle that's gone")
      expect books(tab)[0].starts_with("{cluster.fired} fired")
    }
  }
}

test "a puzzle can be made, solved, shared and opened when nothing can be saved" {
  tab = open_game()
  tab.set_storage_full(true)
  open_puzzle(tab, 4)
  for button in ["Make a puzzle", "Try it"] { tab.click(button) }
  fire_and_skip(tab, push)
  tab.click("Workshop")
  follow(tab, "/#{tab.value("Link").cut('#').1 else ""}")
  fire_and_skip(tab, push)
  expect shared_list(tab) == ["My puzzle | Par 1 · goal 37 | ★★★"]
}

test "a shared puzzle that couldn't be saved says so, and is saved with the next once there's room" {
  tab = open_link(link_to("A"))
  tab.set_storage_full(true)
  follow(tab, link_to("B"))
  fire_and_skip(tab, push)
  expect notices(tab) == ["Your changes to the shared puzzles couldn't be saved on this device."]

  tab.set_storage_full(false)
  follow(tab, link_to("A"))
  fire_and_skip(tab, miss)
  expect notices(tab) == []
  tab.reload()
  expect shared_list(tab) == ["B | Par 1 · goal 37 | ★★★", "A | Par 1 · goal 37"]
}

test "random clicks and keys break nothing, with a draft and a shared puzzle" {
  set_time_limit(120s)
  tab = open_link(link_to("A"))
  tab.click("Make a puzzle")
  tab.set_frame_rate(2)
  tab.run_random_steps(60)
}
