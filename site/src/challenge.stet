// A puzzle that a player has made, with the shots that are said to solve it.
import json { Json }
import ./cluster { Cluster, max_atoms }
import ./damage
import ./point { Point }
import ./puzzles { is_solved }
import ./shot { Shot }

pub const max_title_length = 40
pub const max_par = 40

pub type Title = Text where 1 <= it.char_count() <= max_title_length
pub type Goal = Int where 1 <= it <= max_atoms
pub type Par = Int where 1 <= it <= max_par
pub type Solution = List<Shot> where 1 <= it.size <= max_par

pub data Challenge {
  title: Title,
  goal: Goal,
  atoms: List<Point>,
  solution: Solution,
  chosen_par: Par? = none,
}

pub Challenge is Json

pub fn Challenge.par(self) -> Par { @chosen_par else @solution.size }
pub fn Challenge.is_within_par(self) -> Bool { @solution.size <= @par() }

// Links that agree on these are one puzzle, whatever their shots, and whether or not their par was
// chosen.
pub data Identity { title: Title, goal: Goal, atoms: List<Point>, par: Size }

pub fn Challenge.identity(self) -> Identity {
  Identity { title: @title, goal: @goal, atoms: @atoms, par: @par() }
}

pub type Refusal =
  | unreadable
  | over_a_limit
  | over_par
  | starts_damaged
  | starts_solved
  | not_solved

// Fires the maker's shots, so it can take seconds. Returns none if there's nothing wrong.
pub fn Challenge.fault(self) -> Refusal? {
  claim (result is none) == is_fair(self)

  // Three stars are never out of reach.
  claim if result is none { puzzles.stars_for(@solution.size, @identity().par) == 3 }

  if not @is_within_par() { return :over_par }
  if not damage.atoms_are_undamaged(@atoms) { return :starts_damaged }
  if is_solved(@atoms, @goal) { return :starts_solved }

  end = replay(@atoms, @solution) else return :not_solved
  if is_solved(end.atoms, @goal) { none } else { :not_solved }
}

// It starts undamaged and unsolved, and a player who fires the maker's shots solves it within par.
pub spec fn is_fair(challenge: Challenge) -> Bool {
  damage.atoms_are_undamaged_spec(challenge.atoms)
    and not is_solved(challenge.atoms, challenge.goal)
    and played(challenge.atoms, challenge.solution, challenge.solution.size) is some(end)
    and is_solved(end.atoms, challenge.goal)
    and (if challenge.chosen_par is some(par) { challenge.solution.size <= par })
}

// What a player has after the first `count` shots, or none if the gun wouldn't fire one of them.
spec fn played(atoms: [Point], shots: [Shot], count: Int) -> Cluster? {
  require 0 <= count <= shots.size

  if count == 0 { return Cluster.exactly(atoms) }
  before = try played(atoms, shots, count - 1)
  if before.atoms.size >= 150 { none } else { before.after(shots[count - 1]) }
}

// Returns none if a shot is fired at a full chamber, which no player could do.
pub fn replay(atoms: [Point], shots: [Shot]) -> Cluster? {
  claim result == played(atoms, shots, shots.size)

  var cluster = Cluster.exactly(atoms)
  for shot in shots {
    if cluster.atoms.size >= max_atoms { return none }
    cluster = cluster.after(shot)
  }

  cluster
}
