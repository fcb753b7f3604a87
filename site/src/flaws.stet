// Finds a cluster's flaws. There's no ideal lattice to compare with: each flaw comes from where an
// atom's neighbors really are, so a perfect crystal is perfect however it's turned.
import ./bonds { neighbors, reach }
import ./point { Point }

// A spot is empty if no atom's center is this close, which leaves room to squeeze one in.
const elbow_room = 800

// A spot on a straight edge touches two atoms, and one at a step touches three. With more than
// that, the crystal has grown around it.
const most_touching_on_an_edge = 3

pub data Flaws { holes: List<Point> = [], seam_atoms: List<Int> = [] }

pub fn Flaws.count(self) -> Int { @holes.size + @seam_atoms.size }

pub fn find(atoms: [Point]) -> Flaws {
  // An atom is marked exactly when two of the atoms that touch it are at a wrong angle.
  claim every index in 0..atoms.size {
    result.seam_atoms.has(index) == has_crooked_neighbors(atoms, index)
  }

  claim every index in result.seam_atoms { 0 <= index < atoms.size }

  // Every hole is empty and surrounded, and no such spot beside a bond is missed.
  claim every hole in result.holes { is_hole(atoms, hole) }
  claim every spot in spots_beside_bonds(atoms) {
    not is_hole(atoms, spot) or result.holes.any(hole => hole.is_within(elbow_room, spot))
  }

  // Nobody is asked to fill a hole that an atom is in, or to fill the same hole twice.
  claim every hole in result.holes {
    every atom in atoms { not atom.is_within(800, hole) }
  }

  claim every later in 0..result.holes.size {
    every earlier in 0..later {
      not result.holes[earlier].is_within(800, result.holes[later])
    }
  }

  var seam_atoms = List<Int>()
  for index in 0..atoms.size {
    if is_on_seam(atoms, index) { seam_atoms.push(index) }
  }

  Flaws { holes: holes_among(atoms, spots_beside_bonds(atoms)), seam_atoms }
}

spec fn has_crooked_neighbors(atoms: [Point], index: Int) -> Bool {
  require 0 <= index < atoms.size

  center = atoms[index]
  around = neighbors(atoms, index)
  any a in around {
    any b in around { is_wrong_angle(atoms[a], center, atoms[b]) }
  }
}

// An angle is wrong if it's from 10° to 50°, 70° to 110° or 130° to 170°. The squared cosines of
// those limits are 0.970, 0.413 and 0.117.
spec fn is_wrong_angle(a: Point, corner: Point, b: Point) -> Bool {
  opaque

  (ax, ay, bx, by) = (a.x - corner.x, a.y - corner.y, b.x - corner.x, b.y - corner.y)
  cosine = 1000 * (ax * bx + ay * by) * (ax * bx + ay * by)
  scale = (ax * ax + ay * ay) * (bx * bx + by * by)
  cosine < 970 * scale and (cosine > 413 * scale or cosine < 117 * scale)
}

fn is_on_seam(atoms: [Point], index: Int) -> Bool {
  require 0 <= index < atoms.size
  claim result == has_crooked_neighbors(atoms, index)

  around = neighbors(atoms, index)
  for a in around {
    for b in around {
      if is_crooked(atoms[a], atoms[index], atoms[b]) { return true }
    }
  }

  false
}

// Whether two bonds miss every multiple of 60° by more than 10°. Comparing squared cosines, in
// thousandths, keeps this in whole numbers.
fn is_crooked(a: Point, corner: Point, b: Point) -> Bool {
  claim result == is_wrong_angle(a, corner, b)

  (first, second) = (a.minus(corner), b.minus(corner))
  cosine = 1000 * first.dot(second) * first.dot(second)
  scale = first.dot(first) * second.dot(second)
  is_sixty = 117 * scale <= cosine <= 413 * scale
  is_straight = cosine >= 970 * scale
  not is_sixty and not is_straight
}

// The places where one more atom would make a triangle with two neighbors.
fn spots_beside_bonds(atoms: [Point]) -> List<Point> {
  var spots = List<Point>()
  for index, atom in atoms {
    for neighbor in neighbors(atoms, index) {
      spots.push(atom.plus(atoms[neighbor].minus(atom).turned_sixty()))
    }
  }

  spots
}

// Several bonds border each hole, and only the first of their spots is kept.
fn holes_among(atoms: [Point], spots: [Point]) -> List<Point> {
  var holes = List<Point>()
  for done, spot in spots {
    invariant every hole in holes { is_hole(atoms, hole) }
    invariant every seen in spots[..done] {
      not is_hole(atoms, seen) or holes.any(hole => hole.is_within(elbow_room, seen))
    }

    if is_hole(atoms, spot) and not holes.any(hole => hole.is_within(elbow_room, spot)) {
      holes.push(spot)
    }
  }

  holes
}

fn is_hole(atoms: [Point], spot: Point) -> Bool {
  spec is_empty = every atom in atoms { not atom.is_within(800, spot) }
  spec around = atoms.count(atom => atom.is_within(1250, spot))
  claim if is_empty and around >= 4 { result }
  claim if result { is_empty and around >= 3 }

  if atoms.any(atom => atom.is_within(elbow_room, spot)) { return false }

  touching = atoms.filter(atom => atom.is_within(reach, spot))
  if touching.size != most_touching_on_an_edge { return touching.size > most_touching_on_an_edge }

  // The corner of a wide cave looks like a step on the outside, except that there's no way out.
  var heading = touching[0].minus(spot)
  for _ in 0..6 {
    if not is_blocked(atoms, spot, heading) { return false }
    heading = heading.turned_sixty()
  }

  true
}

// Whether a line from `start` passes within about half a width of an atom's center. `heading` is
// about a width long.
fn is_blocked(atoms: [Point], start: Point, heading: Point) -> Bool {
  atoms.any(atom => {
    way = atom.minus(start)
    way.dot(heading) > 0 and way.cross(heading).abs() < heading.dot(heading) / 2
  })
}
