// Where the player can be.
import json { Json }
import ./challenge { Goal, Identity }
import ./cluster { Cluster }
import ./draft { Setup }
import ./puzzles { Puzzle }

// A try at the draft is another place once the draft's atoms or goal have changed.
pub type Place = numbered(Puzzle) | shared(Identity) | workshop | trial(Setup)
pub Place is Json

// Nothing is played in the workshop, so it has no start or goal.
pub fn Place.start(self) -> Cluster? {
  match self {
    :numbered(puzzle) => puzzle.start()
    :shared(puzzle) => Cluster.exactly(puzzle.atoms)
    :trial(setup) => Cluster.exactly(setup.atoms)
    :workshop => none
  }
}

pub fn Place.goal(self) -> Goal? {
  match self {
    :numbered(puzzle) => puzzle.goal
    :shared(puzzle) => puzzle.goal
    :trial(setup) => setup.goal
    :workshop => none
  }
}

// The par that stars go by, or none where there are no stars.
pub fn Place.par(self) -> Size? {
  match self {
    :numbered(puzzle) => puzzle.par
    :shared(puzzle) => puzzle.par
    :trial(_) | :workshop => none
  }
}
