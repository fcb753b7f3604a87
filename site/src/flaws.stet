// Finds a cluster's flaws. There's no ideal lattice to compare with: each flaw comes from where an
// atom's neighbors really are, so a perfect crystal is perfect however it's turned.
import ./bonds { neighbors, reach }
import ./point { Point, is_nearer, middle_of }

// A spot is empty if no atom's center is this close, which leaves room to squeeze one in.
const elbow_room = 800

// A spot on a straight edge touches two atoms, and one at a step touches three. With more than
// that, the crystal has grown around it.
const most_touching_on_an_edge = 3

// Of the six atoms around a spot, two with one between them are 1732 apart. Opposite ones are 2000.
const across_a_corner = 1850

pub data Flaws { holes: List<Point> = [], seam_atoms: List<Int> = [] }

pub fn Flaws.count(self) -> Int { @holes.size + @seam_atoms.size }

pub fn find(atoms: [Point]) -> Flaws {
  // An atom is marked exactly when two of the atoms that touch it are at a wrong angle.
  claim every index in 0..atoms.size {
    result.seam_atoms.has(index) == has_crooked_neighbors(atoms, index)
  }

  claim every index in result.seam_atoms { 0 <= index < atoms.size }

  // Every mark is on a hole, and no hole is missed where an atom could sit on two neighbors.
  claim every hole in result.holes { is_surrounded_gap(atoms, hole) }
  claim every a in 0..atoms.size {
    every b in 0..atoms.size {
      if a != b and is_nearer(atoms[a], atoms[b], 1250) {
        if third_corner(atoms[a], atoms[b]) returns spot {
          is_marked_if_hole(atoms, result.holes, spot)
        }
      }
    }
  }

  // Nobody is asked to fill a hole that an atom is in, or to fill the same hole twice.
  claim every hole in result.holes {
    every atom in atoms { not is_nearer(atom, hole, 800) }
  }

  claim every later in 0..result.holes.size {
    every earlier in 0..later {
      not is_nearer(result.holes[earlier], result.holes[later], 800)
    }
  }

  var seam_atoms = List<Int>()
  for index in 0..atoms.size {
    if is_on_seam(atoms, index) { seam_atoms.push(index) }
  }

  spots = spots_beside_bonds(atoms) + spots_across_gaps(atoms)
  Flaws { holes: holes_among(atoms, spots), seam_atoms }
}

// The empty places where one more atom would make a triangle with two neighbors.
pub fn empty_corners(atoms: [Point]) -> List<Point> {
  spots_beside_bonds(atoms).filter(spot => not atoms.any(atom => atom.is_within(elbow_room, spot)))
}

spec fn has_crooked_neighbors(atoms: [Point], index: Int) -> Bool {
  require 0 <= index < atoms.size

  center = atoms[index]
  around = neighbors(atoms, index)
  any a in around {
    any b in around { is_wrong_angle(atoms[a], center, atoms[b]) }
  }
}

// An angle is wrong if it's from 10° to 50°, 70° to 110° or 130° to 170°. The squared cosines of
// those limits are 0.970, 0.413 and 0.117.
spec fn is_wrong_angle(a: Point, corner: Point, b: Point) -> Bool {
  opaque

  (ax, ay, bx, by) = (a.x - corner.x, a.y - corner.y, b.x - corner.x, b.y - corner.y)
  cosine = 1000 * (ax * bx + ay * by) * (ax * bx + ay * by)
  scale = (ax * ax + ay * ay) * (bx * bx + by * by)
  cosine < 970 * scale and (cosine > 413 * scale or cosine < 117 * scale)
}

// A hole is an empty spot that touches four atoms or more, or touches three and is walled in.
spec fn is_surrounded_gap(atoms: [Point], spot: Point) -> Bool {
  opaque

  is_empty = every atom in atoms { not is_nearer(atom, spot, 800) }
  touching = atoms.filter(atom => is_nearer(atom, spot, 1250))
  is_empty
    and (touching.size >= 4 or (touching.size == 3 and is_walled_in(atoms, spot, touching[0])))
}

// There's an atom in each of six directions, which are 60° apart and start from one that it
// touches.
spec fn is_walled_in(atoms: [Point], spot: Point, touched: Point) -> Bool {
  every turns in 0..6 {
    meets_an_atom(atoms, spot, turned(touched.minus(spot), turns))
  }
}

spec fn turned(way: Point, sixths: Int) -> Point {
  if sixths <= 0 { way } else { turned(way, sixths - 1).turned_sixty() }
}

// Some atom is ahead, and is less than half the length of `way` to one side.
spec fn meets_an_atom(atoms: [Point], start: Point, way: Point) -> Bool {
  opaque

  any atom in atoms {
    (x, y) = (atom.x - start.x, atom.y - start.y)
    x * way.x + y * way.y > 0
      and (x * way.y - y * way.x).abs() < (way.x * way.x + way.y * way.y) / 2
  }
}

spec fn is_marked_if_hole(atoms: [Point], holes: [Point], spot: Point) -> Bool {
  not is_surrounded_gap(atoms, spot) or any hole in holes { is_nearer(hole, spot, 800) }
}

fn is_on_seam(atoms: [Point], index: Int) -> Bool {
  require 0 <= index < atoms.size
  claim result == has_crooked_neighbors(atoms, index)

  around = neighbors(atoms, index)
  for a in around {
    for b in around {
      if is_crooked(atoms[a], atoms[index], atoms[b]) { return true }
    }
  }

  false
}

// Whether two bonds miss every multiple of 60° by more than 10°. Comparing squared cosines, in
// thousandths, keeps this in whole numbers.
fn is_crooked(a: Point, corner: Point, b: Point) -> Bool {
  claim result == is_wrong_angle(a, corner, b)

  (first, second) = (a.minus(corner), b.minus(corner))
  cosine = 1000 * first.dot(second) * first.dot(second)
  scale = first.dot(first) * second.dot(second)
  is_sixty = 117 * scale <= cosine <= 413 * scale
  is_straight = cosine >= 970 * scale
  not is_sixty and not is_straight
}

// The places where one more atom would make a triangle with two neighbors.
fn spots_beside_bonds(atoms: [Point]) -> List<Point> {
  claim has_corners(result, atoms, atoms.size)

  var spots = List<Point>()
  for index, atom in atoms {
    around = neighbors(atoms, index)
    for done, neighbor in around {
      invariant has_corners(spots, atoms, index)
      invariant every seen in around[..done] { has_corner(spots, atom, atoms[seen]) }

      spots.push(third_corner(atom, atoms[neighbor]))
    }
  }

  spots
}

// The spots include those beside each bond of the first `count` atoms.
spec fn has_corners(spots: [Point], atoms: [Point], count: Int) -> Bool {
  require count <= atoms.size

  every a in 0..count {
    every b in 0..atoms.size {
      if a != b and is_nearer(atoms[a], atoms[b], 1250) { has_corner(spots, atoms[a], atoms[b]) }
    }
  }
}

spec fn has_corner(spots: [Point], a: Point, b: Point) -> Bool {
  if third_corner(a, b) returns corner { spots.has(corner) }
}

// Completes a triangle with equal sides. Swapping a and b gives the one on the other side.
fn third_corner(a: Point, b: Point) -> Point {
  // It's 0.866 of their distance from the point between them, to within rounding.
  claim (1000 * result.x - (500 * (a.x + b.x) - 866 * (b.y - a.y))).abs() < 1500
  claim (1000 * result.y - (500 * (a.y + b.y) + 866 * (b.x - a.x))).abs() < 1500

  a.plus(b.minus(a).turned_sixty())
}

// The places between atoms that face each other across a gap. These find a hole that a seam has
// squeezed out of shape, and the middle of a cave that no bond borders.
fn spots_across_gaps(atoms: [Point]) -> List<Point> {
  var exposed = List<Point>()
  for index, atom in atoms {
    if neighbors(atoms, index).size < 6 { exposed.push(atom) }
  }

  var spots = List<Point>()
  for a in exposed {
    for b in exposed {
      if a.is_within(2 * elbow_room, b) or not a.is_within(2 * reach, b) { continue }
      spots.push(middle_of([a, b]))
      if a.is_within(across_a_corner, b) { spots.push(middle_of([a, b, third_corner(a, b)])) }
    }
  }

  spots
}

// Several bonds border each hole, and only the first of their spots is kept.
fn holes_among(atoms: [Point], spots: [Point]) -> List<Point> {
  claim every hole in result { is_surrounded_gap(atoms, hole) }
  claim every spot in spots { is_marked_if_hole(atoms, result, spot) }
  claim every later in 0..result.size {
    every earlier in 0..later { not is_nearer(result[earlier], result[later], 800) }
  }

  var holes = List<Point>()
  for done, spot in spots {
    // Only holes are kept, and each one that's been passed has a mark on it.
    invariant every hole in holes { is_surrounded_gap(atoms, hole) }
    invariant every seen in spots[..done] { is_marked_if_hole(atoms, holes, seen) }

    if is_hole(atoms, spot) and not holes.any(hole => hole.is_within(elbow_room, spot)) {
      holes.push(spot)
    }
  }

  holes
}

fn is_hole(atoms: [Point], spot: Point) -> Bool {
  claim result == is_surrounded_gap(atoms, spot)

  if atoms.any(atom => atom.is_within(elbow_room, spot)) { return false }

  touching = atoms.filter(atom => atom.is_within(reach, spot))
  if touching.size != most_touching_on_an_edge { return touching.size > most_touching_on_an_edge }

  // The corner of a wide cave looks like a step on the outside, except that there's no way out.
  var heading = touching[0].minus(spot)
  for turns in 0..6 {
    invariant heading == turned(touching[0].minus(spot), turns)
    invariant every earlier in 0..turns {
      meets_an_atom(atoms, spot, turned(touching[0].minus(spot), earlier))
    }

    if not is_blocked(atoms, spot, heading) { return false }
    heading = heading.turned_sixty()
  }

  true
}

// Whether a line from `start` passes within about half a width of an atom's center. `heading` is
// about a width long.
fn is_blocked(atoms: [Point], start: Point, heading: Point) -> Bool {
  claim result == meets_an_atom(atoms, start, heading)

  atoms.any(atom => {
    way = atom.minus(start)
    way.dot(heading) > 0 and way.cross(heading).abs() < heading.dot(heading) / 2
  })
}
