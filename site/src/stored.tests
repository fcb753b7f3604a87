// Helpers that read what the page has saved, and that change it as a hand or another tab would.
import json
import test_tabs { BrowserTab }
import ./cluster { Cluster }
import ./draft { Bench, Draft }
import ./library { Entry, Library }
import ./progress { Progress }
import ./puzzles { Puzzle }

pub const nine_key = "one-atom-at-a-time"
pub const bookmark_key = "one-atom-at-a-time/open"
pub const draft_key = "one-atom-at-a-time/draft"
pub const old_list_key = "one-atom-at-a-time/shared"

// The keys that links have been saved under, with the newest first.
pub fn link_keys(tab: BrowserTab) -> List<Text> {
  tab.stored_keys(:local).filter(key => key.starts_with("{old_list_key}/")).sorted().reversed()
}

pub fn saved_text(tab: BrowserTab, key: Str) -> Text {
  tab.stored(:local, key) else panic("nothing was saved")
}

pub fn all_that_is_saved(tab: BrowserTab) -> List<(Text, Text?)> {
  tab.stored_keys(:local).sorted().map(key => (key, tab.stored(:local, key)))
}

pub fn saved_cluster(tab: BrowserTab, puzzle: Puzzle) -> Cluster {
  text = tab.stored(:local, nine_key) else return puzzle.start()
  (Progress.from_saved(text) else panic("the save can't be read")).cluster_in(puzzle)
}

pub fn saved_draft(tab: BrowserTab) -> Draft {
  Bench.from_saved(saved_text(tab, draft_key))?.draft else panic("there's no draft")
}

pub fn shared_entries(tab: BrowserTab) -> List<Entry> {
  link_keys(tab).flat_map(key => Library.from_saved(saved_text(tab, key))?.entries else [])
}

// How the page comes to see a save that it didn't write. It hears of it as another tab's, or is
// reloaded, or hears nothing, as a frozen tab does until its next move.
pub type Delivery = heard | reloaded | unheard

// With no text, this removes the save.
pub fn put_save(tab: BrowserTab, key: Str, text: Str?, delivery: Delivery) {
  tab.store(:local, key, text, is_heard: delivery == :heard)
  if delivery == :reloaded { tab.reload() }
}

// Replaces each `from` in a save, which has to have one.
pub fn edit_save(tab: BrowserTab, key: Str, from: Str, to: Str, delivery: Delivery) {
  text = saved_text(tab, key)
  expect text.contains(from)
  put_save(tab, key, text.replace(from, to), delivery)
}

// A save of the nine that opens at "From a seed", which has this cluster.
pub fn save_at_seed(cluster: Cluster) -> Text {
  var progress = Progress()
  progress.last_opened = :seed
  progress.keep(:seed, cluster)
  json.encode(progress)
}
