// What the browser keeps, for all its tabs. The rest of the page reads and saves only through here.
// The nine puzzles have a slot of their own, so that nothing done to another puzzle can reach them.
import json { Json }
import storage
import ./challenge { Challenge, Identity }
import ./cluster { Cluster }
import ./draft { Bench, Draft, Run, Setup }
import ./game
import ./library_storage
import ./place { Place }
import ./progress { Progress }

live nine = storage.slot(
  "one-atom-at-a-time",
  Progress(),
  from_text: Progress.from_saved,
  on.outside_change: take_in_outside_change(),
)

live shared = library_storage.slot(on.outside_change: take_in_outside_change())

live made = storage.slot(
  "one-atom-at-a-time/draft",
  Bench {},
  from_text: Bench.from_saved,
  on.outside_change: take_in_outside_draft(),
)

data Bookmark {
  // What was last opened, unless that was one of the nine.
  place: Place? = none,

  // It couldn't be read, and the player has yet to dismiss the sentence about it.
  has_lost_bookmark: Bool = false,
}

Bookmark is Json { has_lost_bookmark as "was_lost" }

fn Bookmark.from_saved(text: Str) -> Bookmark? {
  json.try_decode<Bookmark>(text) else Bookmark { has_lost_bookmark: true }
}

live bookmark = storage.slot("one-atom-at-a-time/open", Bookmark {}, from_text: Bookmark.from_saved)

pub live library = @shared.value
pub live bench = @made.value

// The game has its own copy of each run that's open or that Undo starts from. So it has to catch up
// with two kinds of change, and with no others. The first is another tab's, in any slot with runs.
fn take_in_outside_change() { game.catch_up() }

// The second is one made here that can remove a place or restart its run: removing a shared puzzle,
// or changing the draft, where even a move in the workshop restarts the try. A move in any other
// puzzle, a new link and the bookmark change no run behind the game's back.
fn change_places(change: fn()) {
  change()
  game.catch_up()
}

pub var outside_changes_to_draft = 0

fn take_in_outside_draft() {
  @outside_changes_to_draft += 1
  take_in_outside_change()
}

// If storage is full, an unreadable save stays there, though the page has moved on from it.
live is_nine_unread = @nine.is_unreadable and not @nine.has_failed

// Saving sets an unreadable save aside, so the new one has to remember that.
fn change_nine(change: pure fn(edit Progress)) {
  if @is_nine_unread { @nine.change(it => it.has_lost_nine = true) }
  @nine.change(change)
}

// A tab that the browser froze may have missed another's saves, so each move calls this first.
// The game catches up with whatever it finds.
pub fn read_again() {
  @nine.read_again()
  @shared.read_again()
  @made.read_again()
  @bookmark.read_again()
}

pub fn last_opened() -> Place {
  nearest(@bookmark.value.place else :numbered(@nine.value.last_opened))
}

pub fn note_opened(place: Place) {
  if place is :numbered(puzzle) {
    change_nine(it => it.last_opened = puzzle)
    if @bookmark.value.place is not none {
      @bookmark.set(Bookmark { ..@bookmark.value, place: none })
    }
  } else {
    @bookmark.set(Bookmark { ..@bookmark.value, place })
  }
}

// The place itself, or where to go if it's no longer there.
pub fn nearest(place: Place) -> Place {
  match place {
    :shared(puzzle) if @library.find(puzzle) is none => :numbered(:one_gap)
    :workshop if @bench.draft is none => :numbered(:one_gap)
    :trial(_) => match @bench.draft {
      none => :numbered(:one_gap)
      some(draft) => if draft.setup.starts_solved() { :workshop } else { :trial(draft.setup) }
    }
    else => place
  }
}

// Returns none if the place is no longer there.
pub fn run_in(place: Place) -> Run? {
  cluster = match place {
    :numbered(puzzle) => @nine.value.cluster_in(puzzle)
    :shared(puzzle) => try @library.find(puzzle)?.cluster
    :workshop => Cluster.exactly(try @bench.draft?.setup.atoms)
    :trial(setup) => return if @bench.draft?.setup == setup { @bench.draft?.run } else { none }
  }

  Run { cluster }
}

// The fewest shots that have ever solved it.
pub fn best(place: Place) -> Int? {
  match place {
    :numbered(puzzle) => @nine.value.best(puzzle)
    :shared(puzzle) => @library.find(puzzle)?.best
    :workshop => none
    :trial(_) => @bench.draft?.solution()?.size
  }
}

pub fn was_damaged(place: Place) -> Bool {
  match place {
    :numbered(puzzle) => @nine.value.was_damaged(puzzle)
    :shared(puzzle) => @library.find(puzzle)?.was_damaged == true
    :workshop => false
    :trial(_) => @bench.draft?.try_was_damaged == true
  }
}

pub fn keep(place: Place, run: Run) {
  cluster = run.cluster
  match place {
    :numbered(puzzle) => change_nine(it => it.keep(puzzle, cluster))
    :shared(puzzle) => @shared.change(it => it.keep(puzzle, cluster))
    :workshop => change_draft(draft => draft.set_up(Setup { ..draft.setup, atoms: cluster.atoms }))
    :trial(setup) => change_draft(draft => draft.keep(setup, run))
  }
}

pub fn add_shared(puzzle: Challenge) { @shared.add(puzzle) }

pub fn remove_shared(puzzle: Identity) {
  change_places(() => {
    @shared.read_again()
    @shared.change(it => it.remove(puzzle))

    // The bookmark may hold a copy.
    @bookmark.read_again()
    if @bookmark.value.place == :shared(puzzle) { note_opened(:numbered(:one_gap)) }
  })
}

pub fn replace_draft(draft: Draft) { change_places(() => @made.set(Bench { draft })) }

pub fn change_draft(change: pure fn(edit Draft)) {
  change_places(() => @made.change(it => if edit it.draft is some(draft) { change(edit draft) }))
}

// What the player can lose, and is told of until they dismiss the sentence. The last is a change to
// the shared puzzles that couldn't be saved, so it's the only one that a reload forgets.
pub type Loss = nine | bookmark | draft | solution | shared_puzzle | shared_changes

pub fn has_lost(loss: Loss) -> Bool {
  match loss {
    :nine => @is_nine_unread or @nine.value.has_lost_nine
    :bookmark => @bookmark.value.has_lost_bookmark
    :draft => @bench.has_lost_draft
    :solution => @bench.draft?.has_lost_solution == true
    :shared_puzzle => @library.has_lost_shared_puzzle
    :shared_changes => @shared.has_failed
  }
}

pub fn dismiss(loss: Loss) {
  match loss {
    :nine => change_nine(it => it.has_lost_nine = false)
    :bookmark => @bookmark.change(it => it.has_lost_bookmark = false)
    :draft => @made.change(it => it.has_lost_draft = false)
    :solution => change_draft(draft => draft.has_lost_solution = false)
    :shared_puzzle => {
      @shared.read_again()
      @shared.change(it => it.has_lost_shared_puzzle = false)
    }
    :shared_changes => @shared.dismiss_failure()
  }
}
