// The puzzles that links have opened, and how far the player has got with each.
import json { Json, RawJson }
import ./challenge { Challenge, Identity }
import ./cluster { Cluster }
import ./damage
import ./puzzles { is_solved }

pub data Entry {
  puzzle: Challenge,
  cluster: Cluster,

  // The fewest shots that have ever solved it.
  best: Int? = none,

  // Its cluster was dropped as damaged, and there's been no move since.
  was_damaged: Bool = false,
}

pub Entry is Json

pub type Library {
  // The newest is first.
  pub readonly entries: List<Entry> = [],

  // A puzzle was dropped as damaged, and the player has yet to dismiss the sentence about it.
  pub has_lost_shared_puzzle: Bool = false,
}

pub Library is Json {
  is_saved = true
  has_lost_shared_puzzle as "has_dropped"
}

pub fn Library.new() -> Library { Library {} }

pub fn Library.find(self, wanted: Identity) -> Entry? {
  @entries.first_where(entry => entry.puzzle.identity() == wanted)
}

pub fn Library.add(edit self, puzzle: Challenge) {
  // A puzzle that's there already is left as it is, and a new one goes first, with no stars.
  claim if old @find(puzzle.identity()) is none {
    @entries == [Entry { puzzle, cluster: Cluster.exactly(puzzle.atoms) }] + old @entries
  } else {
    identical(self, old self)
  }

  claim every other: Identity {
    other == puzzle.identity() or @find(other) == old @find(other)
  }

  if @find(puzzle.identity()) is none { @entries.insert(0, fresh(puzzle)) }
}

fn fresh(puzzle: Challenge) -> Entry { Entry { puzzle, cluster: Cluster.exactly(puzzle.atoms) } }

pub fn Library.remove(edit self, removed: Identity) {
  claim @find(removed) is none
  claim every other: Identity { other == removed or @find(other) == old @find(other) }

  @entries.retain(entry => entry.puzzle.identity() != removed)
}

pub fn Library.keep(edit self, played: Identity, cluster: Cluster) {
  // A move doesn't bring back a puzzle that's been removed, or change any other.
  claim if old @find(played) is some(entry) {
    @find(played) == entry.after_move(cluster)
  } else {
    identical(self, old self)
  }

  claim every other: Identity { other == played or @find(other) == old @find(other) }

  index = @entries.find_where(entry => entry.puzzle.identity() == played) else return
  @entries[index] = @entries[index].after_move(cluster)
}

fn Entry.after_move(self, cluster: Cluster) -> Entry {
  claim result.puzzle == @puzzle and result.cluster == cluster and not result.was_damaged

  // A record is only set by solving the puzzle, and is never lost or made worse.
  claim if not is_solved(cluster.atoms, @puzzle.goal) { result.best == @best }
  claim if is_solved(cluster.atoms, @puzzle.goal) {
    result.best == min(cluster.fired, @best else cluster.fired)
  }

  var next = Entry { ..self, cluster, was_damaged: false }
  if is_solved(cluster.atoms, @puzzle.goal) {
    next.best = min(cluster.fired, @best else cluster.fired)
  }

  next
}

// Makes one library of several, of which the oldest comes first.
pub fn Library.joined(lists: [Library]) -> Library {
  // No list costs another a puzzle or its stars, and none brings in a puzzle that no list has.
  claim every list in lists {
    every entry in list.entries { result.does_justice_to(entry) }
  }

  claim every entry in result.entries {
    any list in lists { list.entries.has(entry) }
  }

  var library = Library { has_lost_shared_puzzle: lists.any(list => list.has_lost_shared_puzzle) }
  for done, list in lists {
    for at, next in list.entries.reversed() {
      invariant every earlier in lists[..done] {
        every entry in earlier.entries { library.does_justice_to(entry) }
      }

      invariant every entry in list.entries[list.entries.size - at..] {
        library.does_justice_to(entry)
      }

      library.take_in(next)
    }
  }

  library
}

// Tabs that open the same link at once each save it. It keeps the earlier place, and the copy that
// has been played further.
fn Library.take_in(edit self, entry: Entry) {
  claim @does_justice_to(entry)
  claim every other: Entry {
    if old @does_justice_to(other) { @does_justice_to(other) }
  }

  wanted = entry.puzzle.identity()
  if @entries.find_where(it => it.puzzle.identity() == wanted) is some(index) {
    if entry.is_ahead_of(@entries[index]) { @entries[index] = entry }
  } else {
    @entries.insert(0, entry)
  }
}

fn Entry.is_ahead_of(self, other: Entry) -> Bool {
  if @best == other.best { return @cluster.fired > other.cluster.fired }
  @best is some(shots) and (other.best is none or other.best is some(theirs) and shots < theirs)
}

// It has the entry's puzzle, with a best score that's at least as good.
spec fn Library.does_justice_to(self, entry: Entry) -> Bool {
  @find(entry.puzzle.identity()) is some(kept)
    and (if entry.best is some(shots) { kept.best is some(fewest) and fewest <= shots })
}

// Each part of a save is read apart from the rest, so that it can't spoil that.
data Unread { entries: List<RawJson>, has_lost_shared_puzzle: Bool = false }
Unread is Json { has_lost_shared_puzzle as "has_dropped" }

data JustPuzzle is Json { puzzle: Challenge }
data JustBest is Json { best: Int? }

// This never returns none, so that even the loss of the whole list is told.
pub fn Library.from_saved(text: Str) -> Library? {
  saved = json.try_decode<Unread>(text) else return Library { has_lost_shared_puzzle: true }
  var library = Library { has_lost_shared_puzzle: saved.has_lost_shared_puzzle }
  for raw in saved.entries {
    if read_entry(raw.text()) is some(entry) and library.find(entry.puzzle.identity()) is none {
      library.entries.push(entry)
    } else {
      library.has_lost_shared_puzzle = true
    }
  }

  library
}

// Returns none if the puzzle's start is damaged.
fn read_entry(text: Str) -> Entry? {
  claim if result is some(entry) {
    damage.atoms_are_undamaged_spec(entry.puzzle.atoms)
      and not is_solved(entry.puzzle.atoms, entry.puzzle.goal)
      and entry.puzzle.solution.size <= entry.puzzle.identity().par
      and damage.cluster_is_undamaged_spec(entry.cluster)
  }

  JustPuzzle { puzzle } = try json.try_decode<JustPuzzle>(text)
  if not damage.atoms_are_undamaged(puzzle.atoms) or is_solved(puzzle.atoms, puzzle.goal) {
    return none
  }

  if not puzzle.is_within_par() { return none }

  if json.try_decode<Entry>(text) is some(entry) and damage.cluster_is_undamaged(entry.cluster) {
    return Entry { ..entry, puzzle }
  }

  Entry { ..fresh(puzzle), best: json.try_decode<JustBest>(text)?.best, was_damaged: true }
}
