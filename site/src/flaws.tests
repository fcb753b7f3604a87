import ./point { from_picture }
import ./vector { Vector }

fn holes_in(picture: Str) -> List<(Int, Int)> {
  // Each is given as its column and its row in the picture.
  find(from_picture(picture)).holes
    .map(hole => ((hole.x + 250) / 500, (hole.y + 433) / 866))
    .sorted()
}

expect find([]) == Flaws {}
expect find(from_picture("o")) == Flaws {}
expect find(from_picture(" o o\no o o\n o o")) == Flaws {}

test "a missing atom is one hole, whether it's buried or in an edge" {
  expect holes_in(" o o\no   o\n o o") == [(2, 1)]
  expect holes_in(" o   o\no o o o") == [(3, 0)]
}

test "a step in an edge isn't a hole, and nor is a gap that's two atoms wide and one deep" {
  expect holes_in(" o o\no o o o o") == []
  expect holes_in(" o     o\no o o o o") == []
}

test "a cave is found, though each of its corners touches only three atoms" {
  cave = """
      o o o
     o     o
    o       o
     o     o
      o o o
    """
  expect holes_in(cave) == [(2, 2), (3, 1), (3, 3), (5, 1), (5, 3), (6, 2)]
}

test "the middle of a three-armed cave is a hole, though no bond borders it" {
  cave = """
      o o o
     o   o o
    o o     o
     o   o o
      o o o
    """
  expect holes_in(cave) == [(3, 1), (3, 3), (4, 2), (6, 2)]
}

test "a corner of a cave stops being a hole once there's a straight way out" {
  cave = """
      o o o
     o     o
    o
     o     o
      o o o
    """
  expect not holes_in(cave).has((2, 2))
  expect holes_in(cave).has((3, 1)) and holes_in(cave).has((3, 3))
}

test "atoms that stand in a square are on a seam" {
  square = [(0, 0), (1000, 0), (0, 1000), (1000, 1000)].map(((x, y)) => Point { x, y })
  roof = Point { x: 500, y: -866 }
  expect find(square + [roof]) == Flaws { seam_atoms: [0, 1, 2, 3] }
}

test "a bend is a seam if it's over ten degrees from a multiple of sixty" {
  degrees = each(55..=180)
  arm = Vector { x: 1.0 }
  atoms = [Vector {}, arm, arm.turned(F64(degrees))].map(Point.nearest)
  error = min(degrees % 60, 60 - degrees % 60)
  if error != 10 { expect find(atoms).seam_atoms.has(0) == (error > 10) }
}

// The model counts on a grid of columns and rows, and knows nothing of distances or angles.
test "holes match a count on the grid, however the crystal is turned" (
  removed: List<u8>,
  degrees: u8,
) {
  steps = [(2, 0), (1, 1), (-1, 1), (-2, 0), (-1, -1), (1, -1)]
  sites = List.filled_by(49, n => (n % 7 * 2 + n / 7 % 2, n / 7))
  var filled = Set.of(sites)
  for n in removed[..min(removed.size, 6)] { filled.swap_remove(sites[Int(n) % 49]) }

  place = Vector { x: 3.3, y: -1.7 }
  var atoms = List<Point>(), surrounded = List<Point>(), open = List<Point>()
  for site in sites {
    (column, row) = site
    position = Vector { x: F64(column) / 2.0, y: F64(row) * 0.866 }
    spot = Point.nearest(position.turned(F64(degrees)) + place)
    touching = steps.count(((x, y)) => filled.has((column + x, row + y)))
    is_walled_in = steps.all(((x, y)) => {
      [1, 2, 3, 4, 5, 6].any(n => filled.has((column + n * x, row + n * y)))
    })

    if filled.has(site) {
      atoms.push(spot)
    } else if touching >= 4 or (touching == 3 and is_walled_in) {
      surrounded.push(spot)
    } else {
      open.push(spot)
    }
  }

  found = find(atoms)
  expect found.seam_atoms == []
  expect surrounded.all(spot => found.holes.count(hole => hole.is_within(10, spot)) == 1)
  expect found.holes.size == surrounded.size
  expect open.all(spot => not found.holes.any(hole => hole.is_within(10, spot)))
}
