// Where the player can be.
import json { Json }
import ./challenge { Goal, Identity }
import ./cluster { Cluster }
import ./puzzles { Puzzle }

pub type Place = numbered(Puzzle) | shared(Identity) | workshop
pub Place is Json

// Nothing is played in the workshop, so it has no start, goal or par.
pub fn Place.start(self) -> Cluster? {
  match self {
    :numbered(puzzle) => puzzle.start()
    :shared(puzzle) => Cluster.exactly(puzzle.atoms)
    :workshop => none
  }
}

pub fn Place.goal(self) -> Goal? {
  match self {
    :numbered(puzzle) => puzzle.goal
    :shared(puzzle) => puzzle.goal
    :workshop => none
  }
}

pub fn Place.par(self) -> Size? {
  match self {
    :numbered(puzzle) => puzzle.par
    :shared(puzzle) => puzzle.par
    :workshop => none
  }
}
