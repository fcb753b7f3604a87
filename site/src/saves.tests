// Saves that were edited by hand.
import json
import test_tabs { BrowserTab, css }
import ./point { Point }
import ./player {
  books, fire_and_skip, fire_and_watch, follow, goals, heading, nothing_fired, notices, open_game,
  open_puzzle, shared_list, stars, verdict,
}
import ./samples { address_of, block, buried_challenge, gap_filler, link_to, miss, push, stray }
import ./shot { Shot }
import ./stored {
  Delivery, all_that_is_saved, bookmark_key, draft_key, edit_save, link_keys, nine_key, put_save,
  saved_text,
}
import ./tampering { Tampering, save_with, tampered, written }

with test_tabs

fn says_damaged(tab: BrowserTab) -> Bool { tab.has_text(css("body"), "saved crystal was damaged") }

test "a damaged crystal starts afresh, and the stars and the other crystals are kept" {
  set_time_limit(120s)
  tab = open_game()
  open_puzzle(tab, 4)
  fire_and_watch(tab, push)
  open_puzzle(tab, 1)
  fire_and_watch(tab, gap_filler)
  sound = saved_text(tab, nine_key)

  // The cluster of "One gap" is the last in the save.
  first_x = `"one_gap":{"atoms":[{"x":`
  last_counts = `,"stuck":1,"never_stuck":0,"knocked_out":0}}`
  for (from, to) in [
    (first_x + "-1494,", first_x + "-20000,"),
    (first_x + "-1494,", first_x + "-9000000000000,"),
    (first_x + "-1494,", first_x + "-495,"),
    (`"fired":1` + last_counts, `"fired":2` + last_counts),
  ] {
    put_save(tab, nine_key, sound, :unheard)
    edit_save(tab, nine_key, from, to, :reloaded)
    expect goals(tab) == ["1 hole to fill", "No seams", "36 of 37 atoms"]
    expect books(tab)[0] == nothing_fired and says_damaged(tab)
    expect stars(tab, 1) == 3 and stars(tab, 4) == 3

    open_puzzle(tab, 4)
    expect verdict(tab) == ["Flawless in 1 shot! Par is 2."]
    expect books(tab)[0] == "1 fired = 1 added + 0 lost" and not says_damaged(tab)
  }
}

test "a saved cluster whose books don't balance is dropped, and its puzzle starts afresh" {
  tab = open_game()
  fire_and_watch(tab, stray)
  edit_save(tab, nine_key, `"fired":1`, `"fired":5`, :heard)
  tab.reload()
  expect books(tab)[0] == nothing_fired
}

// When the page comes to a save. A frozen tab finds it at its next move.
table Arrival             | delivery: Delivery {
  reload                  | :reloaded
  other_tab               | :heard
  while_frozen            | :unheard
  while_in_another_puzzle | :heard
}

test "however a save is edited and arrives, a cluster starts afresh exactly if it's damaged" {
  set_time_limit(120s)
  tab = open_game()
  arrival = each(Arrival.all)
  for round in 0..3 {
    for kind in Tampering.all {
      cluster = tampered(kind, u64(100 * Int(arrival) + 10 * round + Int(kind)))
      open_puzzle(tab, if arrival == :while_in_another_puzzle { 4 } else { 1 })
      put_save(tab, nine_key, save_with(json.encode(cluster)), arrival.delivery)
      match arrival {
        :reload | :other_tab => {}
        :while_frozen => tab.press("z")
        :while_in_another_puzzle => open_puzzle(tab, 1)
      }

      (size, fired) = if cluster.is_damaged() {
        (36, 0)
      } else {
        (cluster.atoms.size, cluster.fired)
      }

      expect goals(tab)[2].starts_with("{size} ") and books(tab)[0].starts_with("{fired} fired")
      expect says_damaged(tab) == cluster.is_damaged()
      expect stars(tab, 1) == 3 and stars(tab, 4) == 3

      open_puzzle(tab, 4)
      expect goals(tab)[2] == "5 of 37 atoms" and not says_damaged(tab)
    }
  }
}

test "the player is told of damage whenever they come to that puzzle, until they fire there" {
  tab = open_game()
  put_save(tab, nine_key, save_with(json.encode(written([])), last_opened: "chipped"), :heard)
  tab.reload()
  fire_and_watch(tab, Shot { bearing: 0, offset: 0, speed: 2 })
  tab.reload()
  expect not says_damaged(tab)
  open_puzzle(tab, 1)
  expect says_damaged(tab)

  fire_and_watch(tab, stray)
  expect not says_damaged(tab)
  tab.reload()
  expect books(tab)[0] == "1 fired = 1 added + 0 lost" and not says_damaged(tab)
}

test "a cluster that's only just undamaged can be shot at, and what that leaves is kept" {
  set_time_limit(120s)
  atoms = each(
    block(149).map(atom => Point { x: atom.x * 81 / 100, y: atom.y * 81 / 100 }),
    List.filled_by(149, n => Point { x: 0, y: 150_000 - 1249 * n }),
    block(7).map(atom => atom.plus(Point { x: 0, y: -149_800 })),
  )
  expect not written(atoms).is_damaged()

  tab = open_game()
  put_save(tab, nine_key, save_with(json.encode(written(atoms))), :heard)
  tab.type("Direction", "0")
  for key in ["f", "escape"] { tab.press(key) }
  tab.reload()
  expect books(tab)[0].starts_with("2 fired") and not says_damaged(tab)
}

test "no number in a saved cluster is so large that it stops the page, or costs a star" {
  set_time_limit(120s)
  tab = open_game()
  sound = json.encode(written(block(2)))
  for number in ["9007199254740993", "{Int.max_value()}", "{Int.min_value()}", "1e400"] {
    counts = sound.replace(`stuck":1`, `stuck":` + number).replace(`stuck":0`, `stuck":` + number)
    for cluster in [sound.replace("1000", number), counts] {
      put_save(tab, nine_key, save_with(cluster), :reloaded)
      expect says_damaged(tab) and stars(tab, 1) == 3 and stars(tab, 4) == 3
    }
  }
}

test "a save that can't be read at all is set aside" {
  tab = open_game()
  put_save(tab, nine_key, "not a save", :heard)
  tab.reload()
  expect books(tab)[0] == nothing_fired and not says_damaged(tab)
  fire_and_watch(tab, gap_filler)
  expect tab.stored(:local, "{nine_key}.unread") == "not a save"
}

fn misses(count: Int) -> Text {
  `"fired":` + "{count}" + `,"stuck":0,"never_stuck":` + "{count}"
}

test "counts that balance but are too large to have been played start that puzzle afresh" {
  set_time_limit(120s)
  tab = open_game()
  open_puzzle(tab, 5)
  fire_and_skip(tab, Shot { bearing: 74, offset: -14, speed: 3 })
  key: Text = match each("the nine", "shared", "try") {
    "the nine" => {
      open_puzzle(tab, 4)
      nine_key
    }
    "shared" => {
      follow(tab, address_of(buried_challenge()))
      link_keys(tab)[0]
    }
    else => {
      open_puzzle(tab, 4)
      for button in ["Make a puzzle", "Try it"] { tab.click(button) }
      draft_key
    }
  }

  fire_and_skip(tab, miss)
  edit_save(tab, key, misses(1), misses(Int.max_value()), :reloaded)
  expect books(tab)[0] == nothing_fired and says_damaged(tab) and notices(tab) == []
  fire_and_skip(tab, push)
  expect books(tab)[0] == "1 fired = 1 added + 0 lost"
  open_puzzle(tab, 5)
  expect verdict(tab) == ["Flawless in 1 shot! Par is 2."] and stars(tab, 5) == 3
}

test "a thousand misses are kept" {
  tab = open_game()
  open_puzzle(tab, 4)
  fire_and_skip(tab, miss)
  edit_save(tab, nine_key, misses(1), misses(1000), :reloaded)
  fire_and_skip(tab, miss)
  expect books(tab)[0] == "1001 fired = 0 added + 1001 lost" and not says_damaged(tab)
}

// It has stars in "Buried", a solved draft, and a solved shared puzzle, which is open.
fn open_with_everything() -> BrowserTab {
  tab = open_game()
  open_puzzle(tab, 4)
  for button in ["Make a puzzle", "Try it"] { tab.click(button) }
  fire_and_skip(tab, push)
  open_puzzle(tab, 4)
  fire_and_skip(tab, push)
  follow(tab, address_of(buried_challenge()))
  fire_and_skip(tab, push)
  expect notices(tab) == []
  tab
}

test "when the nine's save can't be read, the page says so until that's dismissed" {
  set_time_limit(120s)
  tab = open_with_everything()
  others = all_that_is_saved(tab).filter(((key, _)) => key != nine_key)
  edit_save(tab, nine_key, `"last_opened":"buried"`, `"last_opened":"x"`, :reloaded)
  unread = saved_text(tab, nine_key)
  expect stars(tab, 4) == 0 and notices(tab).size == 1
  expect notices(tab)[0].contains("couldn't be read")

  tab.click("Dismiss")
  tab.reload()
  expect notices(tab) == [] and tab.stored(:local, "{nine_key}.unread") == unread
  expect others.all(((key, text)) => tab.stored(:local, key) == text)
  expect shared_list(tab)[0].ends_with("★★★")
}

test "whichever save can't be read, one sentence says so, through moves and reloads" {
  set_time_limit(240s)
  tab = open_with_everything()
  keys = tab.stored_keys(:local)
  expect keys.size == 4

  put_save(tab, each(keys), "not a save", each(Delivery.reloaded, :heard))
  told = notices(tab)
  expect told.size == 1

  open_puzzle(tab, 2)
  fire_and_skip(tab, miss)
  follow(tab, address_of(buried_challenge()))
  tab.reload()
  expect notices(tab) == told
  tab.click("Dismiss")
  tab.reload()
  expect notices(tab) == []
}

test "four saves that can't be read get four sentences, which are dismissed one at a time" {
  set_time_limit(120s)
  tab = open_game()
  open_puzzle(tab, 4)
  fire_and_skip(tab, push)
  tab.click("Make a puzzle")
  follow(tab, link_to("Pupil 1"))
  for key in [nine_key, bookmark_key, draft_key, link_keys(tab)[0]] {
    put_save(tab, key, "x", :unheard)
  }

  tab.reload()
  var told: List<Text> = [
    "The nine puzzles' save couldn't be read, so it has been set aside. Any missing stars were in it.",
    "The note of which puzzle you had open was damaged, so it has been dropped.",
    "Your draft's save was damaged, so it has been dropped.",
    "A shared puzzle's save was damaged, so it has been dropped. Its link will bring it back.",
  ]

  expect heading(tab) == "One gap" and notices(tab) == told
  tab.click(css(".notice:nth-child(2 of .notice) button"))
  _ = told.remove(1)
  expect notices(tab) == told
  tab.reload()
  expect notices(tab) == told
}

test "such a sentence can be dismissed when nothing can be saved" {
  tab = open_game()
  put_save(tab, nine_key, "not a save", :heard)
  tab.set_storage_full(true)
  tab.click(css(".notice button"))
  expect notices(tab) == [] and saved_text(tab, nine_key) == "not a save"
}

// Gives a field this number, wherever it has one.
fn with_number(text: Str, field: Str, number: Int) -> Text {
  label = "\"{field}\":"
  parts = text.split_text(label).list()
  var changed = Text(parts[0])
  for part in parts[1..] {
    end = part.bytes.skip(0, digits)
    changed.add(if end == 0 { "{label}{part}" } else { "{label}{number}{part[end..]}" })
  }

  changed
}

const digits = ascii_set("-0123456789")

test "whatever number any save holds, every puzzle can still be fired at" {
  set_time_limit(240s)
  tab = open_with_everything()
  sound = all_that_is_saved(tab)
  number = each(Int.min_value(), Int.max_value())
  for fields in [
    "x", "goal", "par", "best", "buried", "speed", "originals_left", "starting_size", "fired",
    "knocked_out", "fired stuck knocked_out",
  ] {
    for (key, text) in sound {
      var changed = text else continue
      for field in fields.words() { changed = with_number(changed, field, number) }
      put_save(tab, key, changed, :unheard)
    }

    tab.reload()
    expect_to_fire(tab)
    open_puzzle(tab, 4)
    expect_to_fire(tab)
    if tab.count("Workshop") == 0 { continue }

    for button in ["Workshop", "Try it"] { tab.click(button) }
    expect_to_fire(tab)
  }
}

fn expect_to_fire(tab: BrowserTab) {
  before = books(tab)
  for key in ["f", "escape"] { tab.press(key) }
  expect books(tab) != before
}
