// Where the player can be.
import json { Json }
import ./challenge { Identity }
import ./cluster { Cluster }
import ./puzzles { Puzzle }

pub type Place = numbered(Puzzle) | shared(Identity)
pub Place is Json

pub fn Place.start(self) -> Cluster {
  match self {
    :numbered(puzzle) => puzzle.start()
    :shared(puzzle) => Cluster.exactly(puzzle.atoms)
  }
}

pub fn Place.goal(self) -> Int {
  match self {
    :numbered(puzzle) => puzzle.goal
    :shared(puzzle) => puzzle.goal
  }
}

pub fn Place.par(self) -> Size {
  match self {
    :numbered(puzzle) => puzzle.par
    :shared(puzzle) => puzzle.par
  }
}
