// Flaws in the strained clusters that real shots leave. The models here scan the whole cluster and
// measure real angles, and know nothing of which spots the game looks at.
import ./flaws
import ./point { Point }
import ./puzzles { Puzzle }
import ./samples { played, shots_from }
import ./vector { Vector }

// An empty place that touches at least four atoms, with its distances to the nearest and the
// fourth.
data Gap { place: Vector, nearest: F64, fourth: F64 }

fn gaps_in(atoms: [Vector]) -> List<Gap> {
  var gaps = List<Gap>()
  for row in -160..=160 {
    y = F64(row) / 20.0
    band = atoms.filter(atom => (atom.y - y).abs() < 1.25)
    for column in -160..=160 {
      place = Vector { x: F64(column) / 20.0, y }
      if band.any(atom => (atom - place).length() < 0.8) { continue }
      distances = band.map(atom => (atom - place).length()).sorted()
      if distances.size >= 4 and distances[3] < 1.25 {
        gaps.push(Gap { place, nearest: distances[0], fourth: distances[3] })
      }
    }
  }

  gaps
}

fn is_inside(atoms: [Vector], place: Vector) -> Bool {
  List.filled_by(12, hour => Vector { x: 1.0 }.turned(30.0 * F64(hour))).all(heading => {
    atoms.any(atom => {
      way = atom - place
      way.along(heading) > 0.0 and way.along(heading.turned(90.0)).abs() < 0.65
    })
  })
}

fn expect_no_gap_missed(points: [Point]) {
  found = flaws.find(points)
  atoms = points.map(point => point.vector())
  pink = found.holes.map(hole => hole.vector())
  colored = pink + found.seam_atoms.map(index => atoms[index])
  for gap in gaps_in(atoms) {
    // Where an atom would fit, inside the cluster or snugly in its edge, there's a mark.
    if gap.nearest >= 0.9 and (gap.fourth <= 1.1 or is_inside(atoms, gap.place)) {
      expect pink.any(mark => (mark - gap.place).length() < 1.25)
    }

    // A gap that's too tight or too loose for that is part of a seam, and can't pass for flawless.
    expect colored.any(mark => (mark - gap.place).length() < 2.5)
  }
}

test "a hole that a seam has squeezed out of shape is still marked" {
  shot = each((87, -2, 5), (328, -26, 8), (31, -34, 4), (288, 10, 10), (236, 36, 8))
  expect_no_gap_missed(played(:flash_frozen, [shot]).atoms)
}

test "a loose dent in the edge has room for an atom and no mark, but its cluster isn't solved" {
  cluster = played(:seam, [(161, 5, 3)])
  atoms = cluster.atoms.map(point => point.vector())
  dent = gaps_in(atoms).max_by(gap => gap.nearest) else panic("there's no gap")
  expect dent.nearest.is_near(0.95, 0.005) and dent.fourth.is_near(1.23, 0.005)
  expect not is_inside(atoms, dent.place)

  expect flaws.find(cluster.atoms).holes.is_empty() and not Puzzle.seam.is_solved_by(cluster)
  expect_no_gap_missed(cluster.atoms)
}

// These are the puzzles that shots leave the most seams in.
type Strained = Puzzle where it is :well | :seam | :three_grains | :flash_frozen

test "no gap is missed in a cluster that shots have strained" (puzzle: Strained, seed: u32) {
  set_time_limit(120s)
  expect_no_gap_missed(played(puzzle, shots_from(seed, 2)).atoms)
}

test "no gap is missed in a puzzle as it starts" {
  expect_no_gap_missed(each(Puzzle.all).start().atoms)
}

// How far the worst angle between two of an atom's neighbors is from a multiple of 60°.
fn worst_error(points: [Point], center: Point) -> F64 {
  bearings = points
    .map(point => (F64(point.x - center.x), F64(point.y - center.y)))
    .filter(((x, y)) => 0.0 < x * x + y * y < 1250.0 * 1250.0)
    .map(((x, y)) => y.atan2(x).to_degrees())
  var worst = 0.0
  for a in bearings {
    for b in bearings {
      worst = max(worst, 30.0 - ((a - b).floor_mod(60.0) - 30.0).abs())
    }
  }

  worst
}

test "in a strained cluster, an atom is amber if a protractor says so" (
  puzzle: Strained,
  seed: u32,
) {
  set_time_limit(120s)
  atoms = played(puzzle, shots_from(seed, 1)).atoms
  amber = flaws.find(atoms).seam_atoms
  for index, atom in atoms {
    // The game's squared cosines have three digits, which puts its limits within 0.03° of 10°.
    error = worst_error(atoms, atom)
    if (error - 10.0).abs() > 0.03 { expect amber.has(index) == (error > 10.0) }
  }
}
