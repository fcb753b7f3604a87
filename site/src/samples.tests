// Clusters, shots and links for tests to share.
import random
import ./challenge { Challenge }
import ./cluster { Cluster }
import ./link
import ./point { Point, from_picture, middle_of }
import ./puzzles { Puzzle }
import ./shot { Shot }

pub fn at(x: Int, y: Int) -> Point { Point { x, y } }

pub fn centered(picture: Str) -> List<Point> {
  atoms = from_picture(picture)
  middle = middle_of(atoms)
  atoms.map(atom => atom.minus(middle))
}

pub fn hexagon() -> List<Point> {
  centered("""
      o o o
     o o o o
    o o o o o
     o o o o
      o o o
    """)
}

// The hole is in the middle of the top edge.
pub fn chipped_hexagon() -> List<Point> {
  centered("""
      o   o
     o o o o
    o o o o o
     o o o o
      o o o
    """)
}

// A perfect crystal, in rows of `across`, with its first atom in the middle of the chamber.
pub fn block(size: Int, across: Int = 12) -> List<Point> {
  List.filled_by(size, n => Point {
    x: n % across * 1000 + n / across % 2 * 500,
    y: n / across * 866,
  })
}

// Each shot is a bearing, an offset and a speed.
pub fn played(puzzle: Puzzle, shots: [(Int, Int, Int)]) -> Cluster {
  var cluster = puzzle.start()
  for (bearing, offset, speed) in shots { cluster = cluster.after(Shot { bearing, offset, speed }) }

  cluster
}

// The seed grows into a long thin crystal if it's fired at gently from one side.
pub fn needle(shots: Int) -> Cluster { played(:seed, List.filled(shots, (0, 0, 1))) }

// Generated numbers lean toward the ends of their ranges, where a shot misses. These shots are
// spread evenly over those that can hit.
pub fn shots_from(seed: u32, count: Int) -> List<(Int, Int, Int)> {
  var rng = random.new(u64(seed))
  var shots = List<(Int, Int, Int)>()
  for _ in 0..count {
    shots.push((rng.below(360), rng.below(81) - 40, 1 + rng.below(10)))
  }

  shots
}

pub const miss = Shot { bearing: 0, offset: 60, speed: 9 }

pub const gentlest = Shot { bearing: 0, offset: 0, speed: 1 }

// This fills the gap in "One gap".
pub const gap_filler = Shot { bearing: 70, offset: 0, speed: 2 }

// This sticks to the side of "One gap" or "Buried", and fills nothing.
pub const stray = Shot { bearing: 200, offset: 0, speed: 2 }

// This fills the hole in "Buried".
pub const push = Shot { bearing: 90, offset: 0, speed: 5 }

// The puzzle of "Buried", as a player might share it.
pub fn buried_challenge() -> Challenge {
  Challenge {
    title: "<b>Año 7</b> & fizzy #1 🙂",
    goal: 37,
    atoms: Puzzle.buried.start().atoms,
    solution: [push],
  }
}

pub fn titled(title: Str) -> Challenge { Challenge { ..buried_challenge(), title } }

pub fn address_of(puzzle: Challenge) -> Text { "/#{link.write(puzzle)}" }
pub fn link_to(title: Str) -> Text { address_of(titled(title)) }
