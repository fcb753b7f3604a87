// Explains why the atom or the hole that's picked has its color.
import ./bonds
import ./editing
import ./flaws { Flaws }
import ./point { Point }
import ./vector { Vector }

const pick_distance = 500

pub data Inspection { center: Vector, neighbors: List<Vector>, words: Text }

pub fn at(spot: Point, atoms: [Point], found: Flaws) -> Inspection? {
  if atoms.find_where(atom => atom.is_within(pick_distance, spot)) is some(index) {
    return of_atom(atoms, index, found.seam_atoms.has(index))
  }

  hole = try found.holes.first_where(hole => hole.is_within(pick_distance, spot))
  neighbors = touching(hole, atoms)
  words =
    "This is a hole, with {neighbors.size} atoms around it. Press here and pull back to aim at it."
  Inspection { center: hole.vector(), neighbors, words }
}

// In the workshop, this shows what a click would do.
pub fn for_editing(spot: Point, atoms: [Point], found: Flaws, open: [Point]) -> Inspection? {
  match try editing.change_at(spot, atoms, open) {
    :remove(atom) => {
      seen = try at(atom, atoms, found)
      Inspection { ..seen, words: "{seen.words} A click or X removes it." }
    }
    :fill(place) => {
      neighbors = touching(place, atoms)
      what = if found.holes.has(place) { "a hole" } else { "an open spot" }
      words = "This is {what}, beside {neighbors.size} atoms. A click or X fills it."
      Inspection { center: place.vector(), neighbors, words }
    }
  }
}

fn touching(spot: Point, atoms: [Point]) -> List<Vector> {
  atoms.filter(atom => atom.is_within(bonds.reach, spot)).map(atom => atom.vector())
}

// Every place that there's something to say about, with the flaws first.
pub fn tour(atoms: [Point], found: Flaws) -> List<Point> {
  on_seams = found.seam_atoms.map(index => atoms[index])
  found.holes + on_seams + atoms.filter(atom => not on_seams.has(atom))
}

fn of_atom(atoms: [Point], index: Int, is_on_seam: Bool) -> Inspection {
  center = atoms[index].vector()
  neighbors = bonds.neighbors(atoms, index).map(other => atoms[other].vector())
  count = "This atom has {neighbors.size.with_noun("neighbor", "neighbors")}"
  words = if is_on_seam {
    "{count}. Two are {worst_angle(center, neighbors).to_fixed(0)}° apart, which is no multiple of 60°."
  } else {
    "{count}, with none out of line."
  }

  Inspection { center, neighbors, words }
}

// Of the angles between two neighbors, this is the one that's furthest from a multiple of 60°.
fn worst_angle(center: Vector, neighbors: [Vector]) -> F64 {
  var angles = List<F64>()
  for a in neighbors {
    for b in neighbors { angles.push(degrees_between(a - center, b - center)) }
  }

  angles.min_by(angle => (angle.floor_mod(60.0) - 30.0).abs()) else 0.0
}

fn degrees_between(a: Vector, b: Vector) -> F64 {
  (a.x * b.y - a.y * b.x).atan2(a.along(b)).abs().to_degrees()
}
