// Tabs that save at the same moment, before either has heard from the other.
import test_tabs { BrowserTab, wait }
import ./challenge { Challenge }
import ./player { all_that_is_saved, heading, open_link, shared_list }
import ./samples { address_of, buried_challenge }

with test_tabs

fn link_to(title: Str) -> Text { address_of(Challenge { ..buried_challenge(), title }) }
fn row(title: Str) -> Text { "{title} | Par 1 · goal 37" }

// Two browsers stand in for the tabs. Each now hears what the other has written since they both had
// `before`. Where both wrote the same key, the second's write came later.
fn exchange(first: BrowserTab, second: BrowserTab, before: [(Text, Text?)]) {
  was = Map.of(before, entry => entry)
  for key in Set.of(first.stored_keys(:local) + second.stored_keys(:local) + was.keys()) {
    (from, to) = if second.stored(:local, key) == (was.get(key) else none) {
      (first, second)
    } else {
      (second, first)
    }

    to.store(:local, key, from.stored(:local, key))
  }
}

test "two links that are saved before either tab hears of the other are both kept" {
  (first, second) = (open_link(link_to("Pupil 1")), open_link(link_to("Pupil 2"), browser: "other"))
  exchange(first, second, [])
  wait(1m)
  expect heading(first) == "Pupil 1" and heading(second) == "Pupil 2"
  expect shared_list(first).sorted() == [row("Pupil 1"), row("Pupil 2")]
  expect shared_list(second) == shared_list(first)
}
