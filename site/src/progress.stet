// What's kept from one visit to the next.
import json { Json }
import ./cluster { Cluster }
import ./puzzles { Puzzle }

pub type Progress {
  pub last_opened: Puzzle = :one_gap,

  // These are keyed by the puzzle's name.
  clusters: Map<Text, Cluster> = Map(),
  fewest_shots: Map<Text, Int> = Map(),
}

pub Progress is Json

pub fn Progress.new() -> Progress { Progress {} }

pub fn Progress.cluster_in(self, puzzle: Puzzle) -> Cluster {
  @clusters.get(puzzle.name) else puzzle.start()
}

// The fewest shots that have ever solved the puzzle.
pub fn Progress.best(self, puzzle: Puzzle) -> Int? { @fewest_shots.get(puzzle.name) }

pub fn Progress.keep(edit self, puzzle: Puzzle, cluster: Cluster) {
  // A record is only set by solving the puzzle, and is never lost or made worse.
  claim if not puzzle.is_solved_by(cluster) { identical(@fewest_shots, old @fewest_shots) }
  claim if puzzle.is_solved_by(cluster) {
    @best(puzzle) == min(cluster.fired, (old @best(puzzle)) else cluster.fired)
  }

  claim every name, shots in old @fewest_shots {
    @fewest_shots.get(name) is some(now) and now <= shots
  }

  // The cluster is kept, and nothing changes for any other puzzle.
  claim @cluster_in(puzzle) == cluster
  claim every other: Puzzle {
    other == puzzle
      or (@best(other) == old @best(other)
        and @clusters.get(other.name) == (old @clusters).get(other.name))
  }

  @clusters[puzzle.name] = cluster
  if puzzle.is_solved_by(cluster) {
    @fewest_shots[puzzle.name] = min(cluster.fired, @best(puzzle) else cluster.fired)
  }
}
