// How the library is spread over the browser's storage. A browser has no lock on that, so tabs that
// wrote one key at the same moment would lose each other's work. Opening a link therefore writes
// only a new key, with a list of that one puzzle, and the library is all the lists joined.
import json
import page { Storage }
import storage
import ./challenge { Challenge }
import ./library { Library }

// After this, a key has a number that gives its order, and then an id that no other tab can have.
const prefix = "one-atom-at-a-time/shared/"

// `text` is what its key held when it was last read or written.
data Kept { list: Library, text: Text?, is_saved: Bool = true }

// This is to the library what `storage.slot` is to a value that has one key. saves.stet has the
// only one.
pub helper slot(on.outside_change) {
  // Earlier versions kept every puzzle here. Those stay, and none is added.
  live oldest = storage.slot(
    "one-atom-at-a-time/shared",
    Library(),
    from_text: Library.from_saved,
    on.outside_change: on.outside_change(),
  )

  var kept = Map.of(saved_keys(), key => (key, read(Storage.get(:local, key))))

  live other_tabs = storage.watch(prefix, on.outside_change: read_again())

  pub live value =
    Library.joined([@oldest.value] + @kept.keys().sorted().filter_map(key => @kept.get(key)?.list))

  // The latest save failed, and the player has yet to dismiss the sentence about it.
  pub var has_failed = false

  pub fn dismiss_failure() { @has_failed = false }

  pub fn read_again() {
    @oldest.read_again()

    var has_changed = false
    for key in Set.of(saved_keys() + @kept.keys()) {
      text = Storage.get(:local, key)
      if text == @kept.get(key)?.text { continue }

      if text is none { _ = @kept.swap_remove(key) } else { @kept[key] = read(text) }
      has_changed = true
    }

    if has_changed { on.outside_change() }
  }

  pub fn add(puzzle: Challenge) {
    read_again()
    if @value.find(puzzle.identity()) is not none { return }

    var list = Library()
    list.add(puzzle)
    number = Int(@kept.keys().filter_map(number_in).max() else 0) + 1
    @kept["{prefix}{number.zero_pad(10)}-{page.uuid()}"] = Kept {
      list,
      text: none,
      is_saved: false,
    }

    save()
  }

  // Makes the change to every list, and saves just those that it alters.
  pub fn change(make_change: pure fn(edit Library)) {
    if changed(@oldest.value, make_change) is not none { @oldest.change(make_change) }
    for key in @kept.keys() {
      was = @kept.get(key) else continue
      list = changed(was.list, make_change) else continue
      @kept[key] = Kept { list, text: was.text, is_saved: false }
    }

    save()
  }

  // A list that can't be saved is kept for this visit, and tried again at the next save.
  fn save() {
    for key, edit it in @kept {
      if it.is_saved { continue }

      text: Text? = if it.list == Library() { none } else { json.encode(it.list) }
      it.is_saved = Storage.set(:local, key, text)
      if it.is_saved { it.text = text }
    }

    @kept.retain((_, it) => it.list != Library() or it.text is not none)
    @has_failed = @kept.any((_, it) => not it.is_saved)
  }
}

fn saved_keys() -> List<Text> { Storage.keys(:local).filter(key => key.starts_with(prefix)) }

fn number_in(key: Text) -> u32? { u32.of(try key.strip_prefix(prefix)?.cut('-').0.to_int()) }

fn read(text: Text?) -> Kept {
  Kept { list: text.map(it => Library.from_saved(it) else Library()) else Library(), text }
}

fn changed(list: Library, make_change: pure fn(edit Library)) -> Library? {
  var next = copy list
  make_change(edit next)
  if next == list { none } else { next }
}
