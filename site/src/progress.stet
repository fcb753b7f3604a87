// What's kept from one visit to the next.
import json { Json, RawJson }
import ./cluster { Cluster }
import ./damage
import ./puzzles { Puzzle }

pub type Progress {
  pub last_opened: Puzzle = :one_gap,

  // These are keyed by the puzzle's name.
  clusters: Map<Text, Cluster> = Map(),
  fewest_shots: Map<Text, Int> = Map(),

  // The puzzles whose clusters were dropped as damaged, and that haven't had one since. This is
  // saved, so that the player is still told when they come to one later.
  damaged: List<Text> = [],

  // This took the place of a save that couldn't be read, and the player has yet to dismiss the
  // sentence about it.
  pub has_lost_nine: Bool = false,
}

pub Progress is Json {
  is_saved = true
  has_lost_nine as "has_lost_save"
}

pub fn Progress.new() -> Progress { Progress {} }

// The part of a save that holds the clusters.
data Unread { clusters: Map<Text, RawJson> = Map() }
Unread is Json

// Returns none if the text can't be read at all. Each cluster is read apart from the rest of the
// save, so that it can't spoil that.
pub fn Progress.from_saved(text: Str) -> Progress? {
  var rest = try json.try_decode<Map<Text, RawJson>>(text)
  _ = rest.swap_remove("clusters")
  var progress = try json.try_decode<Progress>(json.encode(rest))
  progress.read_clusters(try json.try_decode<Unread>(text))
  progress
}

fn Progress.read_clusters(edit self, saved: Unread) {
  claim @last_opened == old @last_opened and identical(@fewest_shots, old @fewest_shots)

  // No damaged cluster gets in.
  claim every _, cluster in @clusters { damage.cluster_is_undamaged_spec(cluster) }

  // Each cluster is kept just as it was saved, unless it's damaged, and then it's listed as that.
  claim every name, raw in saved.clusters {
    if json.try_decode<Cluster>(raw.text()) is some(cluster)
        and damage.cluster_is_undamaged_spec(cluster) {
      @clusters.get(name) == cluster and not @damaged.has(name)
    } else {
      not @clusters.has(name) and @damaged.has(name)
    }
  }

  @clusters = Map()
  @damaged.retain(name => not saved.clusters.has(name))
  for name, raw in saved.clusters {
    // A Cluster can't be read unless its counts balance.
    if json.try_decode<Cluster>(raw.text()) is some(cluster)
        and damage.cluster_is_undamaged(cluster) {
      @clusters[name] = cluster
    } else {
      @damaged.push(name)
    }
  }
}

pub fn Progress.was_damaged(self, puzzle: Puzzle) -> Bool { @damaged.has(puzzle.name) }

pub fn Progress.cluster_in(self, puzzle: Puzzle) -> Cluster {
  @clusters.get(puzzle.name) else puzzle.start()
}

// The fewest shots that have ever solved the puzzle.
pub fn Progress.best(self, puzzle: Puzzle) -> Int? { @fewest_shots.get(puzzle.name) }

pub fn Progress.keep(edit self, puzzle: Puzzle, cluster: Cluster) {
  // A record is only set by solving the puzzle, and is never lost or made worse.
  claim if not puzzle.is_solved_by(cluster) { identical(@fewest_shots, old @fewest_shots) }
  claim if puzzle.is_solved_by(cluster) {
    @best(puzzle) == min(cluster.fired, (old @best(puzzle)) else cluster.fired)
  }

  claim every name, shots in old @fewest_shots {
    @fewest_shots.get(name) is some(now) and now <= shots
  }

  // The cluster is kept, and nothing changes for any other puzzle.
  claim @cluster_in(puzzle) == cluster and not @was_damaged(puzzle)
  claim every other: Puzzle {
    other == puzzle
      or (@best(other) == old @best(other)
        and @was_damaged(other) == old @was_damaged(other)
        and @clusters.get(other.name) == (old @clusters).get(other.name))
  }

  @clusters[puzzle.name] = cluster
  @damaged.retain(name => name != puzzle.name)
  if puzzle.is_solved_by(cluster) {
    @fewest_shots[puzzle.name] = min(cluster.fired, @best(puzzle) else cluster.fired)
  }
}
