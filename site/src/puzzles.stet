// The puzzles, and what it takes to solve one.
import json { Json }
import ./cluster { Cluster }
import ./flaws
import ./grains { Grain, grown_together }
import ./impact
import ./point { Point, from_picture }

// A puzzle is solved by a crystal with no flaws and at least `goal` atoms, so shooting the flaws
// away isn't enough. Par is the number of shots that earns three stars.
pub table Puzzle | title: Str     | goal: Int | par: Int {
  one_gap        | "One gap"      | 37        | 1
  chipped        | "Chipped"      | 44        | 3
  well           | "The well"     | 42        | 4
  buried         | "Buried"       | 37        | 2
  seam           | "The seam"     | 42        | 2
  moth_eaten     | "Moth-eaten"   | 61        | 6
  three_grains   | "Three grains" | 58        | 4
  flash_frozen   | "Flash frozen" | 73        | 5
  seed           | "From a seed"  | 37        | 30
}

pub Puzzle is Json

pub table lesson(puzzle: Puzzle) -> Str {
  :one_gap      => "One atom is missing from this crystal's edge. A slow atom sticks where it lands, so drop one in gently."
  :chipped      => "Three gaps, on three sides. Come at each one squarely, or your atom will catch on the rim."
  :well         => "This shaft is too narrow to drift down. Plug it, and then ram the plug deeper with firm shots."
  :buried       => "No atom can reach this hole. But hit the end of a row that leads to it, and the whole row slips along by one."
  :seam         => "Two crystals met at the wrong angle. Gentle shots rarely move them. Heat the seam with a hard one."
  :moth_eaten   => "Some holes can be filled and some must be pushed. Too hard a push knocks atoms out of the far side."
  :three_grains => "Three crystals disagree about which way rows run. Shake them until one wins, and then repair the damage."
  :flash_frozen => "This one cooled too fast to get anything right. Shake it, see what's left, and mend that."
  :seed         => "Grow your own from seven atoms. Once it's solved, see if you can fill the chamber."
}

pub fn Puzzle.number(self) -> Int { Int(self) + 1 }
pub fn Puzzle.next(self) -> Puzzle? { Puzzle.all.get(Int(self) + 1) }

pub fn Puzzle.is_solved_by(self, cluster: Cluster) -> Bool {
  spec found = flaws.find(cluster.atoms)
  claim result
    == (cluster.atoms.size >= @goal and found.holes.is_empty() and found.seam_atoms.is_empty())

  is_solved(cluster.atoms, @goal)
}

// The same rule holds for a puzzle that a player has made.
pub fn is_solved(atoms: [Point], goal: Int) -> Bool {
  spec found = flaws.find(atoms)
  claim result == (atoms.size >= goal and found.holes.is_empty() and found.seam_atoms.is_empty())

  atoms.size >= goal and flaws.find(atoms).count() == 0
}

// Up to twice par, and one shot more, still earns two stars.
pub fn stars_for(shots: Int, par: Size) -> Int {
  if shots <= par { 3 } else if shots <= 2 * par + 1 { 2 } else { 1 }
}

pub proof fn fewer_shots_never_cost_a_star(par: Size, fewer: Int, more: Int) {
  require fewer <= more
  claim 3 >= stars_for(fewer, par) >= stars_for(more, par) >= 1
}

pub fn Puzzle.start(self) -> Cluster {
  Cluster(match self {
    :one_gap => drawn(one_gap)
    :chipped => drawn(chipped)
    :well => drawn(well)
    :buried => drawn(buried)
    :seam => grown_together(two_grains, 3.6)
    :moth_eaten => drawn(moth_eaten)
    :three_grains => grown_together(three_grains, 4.2)
    // This one is still creeping when it's first relaxed, by enough to take an atom off a seam.
    :flash_frozen => impact.relax(grown_together(five_grains, 4.9))
    :seed => drawn(seed)
  })
}

fn drawn(picture: Str) -> List<Point> { impact.relax(from_picture(picture)) }

const one_gap = """
     o o o o
    o o o o o
   o o o o o .
  o o o o o o o
   o o o o o o
    o o o o o
     o o o o
  """

const chipped = """
     o o . o o
    o o o o o o
   o o o o o o o
  o o o o o o o o
   . o o o o o o
    o o o o o .
     o o o o o
  """

const well = """
     o o o . o
    o o o . o o
   o o o . o o o
  o o o o o o o o
   o o o o o o o
    o o o o o o
       o o o
  """

const buried = """
     o o o o
    o o o o o
   o o o o o o
  o o o o . o o
   o o o o o o
    o o o o o
     o o o o
  """

const moth_eaten = """
      o o . o o
     o o o o o o
    o o o o o o o
   o . o o o o o o
  o o o o o o o o o
   o o o o o . o o
    . o o o o o o
     o o o o o o
      o o o o o
  """

const seed = """
   o o
  o o o
   o o
  """

// These were picked from random ones, as having seams that gentle shots leave and hard ones can
// heal.
const two_grains = [grain(-1.5, 1.9, 38.0), grain(1.5, -1.9, 8.0)]
const three_grains = [grain(-2.2, 0.4, 50.0), grain(0.7, -2.0, 18.0), grain(1.1, 1.3, 41.0)]

const five_grains = [
  grain(-2.0, -0.1, 4.0),
  grain(-0.6, -1.9, 31.0),
  grain(1.6, -1.1, 30.0),
  grain(1.8, 1.4, 49.0),
  grain(-0.8, 2.3, 52.0),
]

fn grain(x: F64, y: F64, degrees: F64) -> Grain { Grain { x, y, degrees } }
