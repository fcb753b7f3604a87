// Finds a helpful shot by trying many. Shots repeat exactly, so what it sees is what will happen.
import ./bonds
import ./cluster { Cluster }
import ./flaws
import ./point { Point }
import ./puzzles
import ./shot { Bearing, Shot }
import ./sights

// The search gives up after about this many atoms' worth of shots, to keep the wait short.
const effort = 9000

// Returns the best of the shots that it tried, or none if none of them helped.
pub fn best_shot(goal: Int, cluster: Cluster) -> Shot? {
  claim if result is some(shot) {
    work_left(goal, cluster.after(shot)) < work_left(goal, cluster)
  }

  var best: Shot? = none
  var least = work_left(goal, cluster)
  var shots = candidates(goal, cluster.atoms)
  shots.truncate(effort / max(1, cluster.atoms.size))
  for shot in shots {
    invariant least <= work_left(goal, cluster)

    // Whichever shot is best so far is one that helps.
    invariant if best is some(found) {
      work_left(goal, cluster.after(found)) < work_left(goal, cluster)
    }

    if least == 0 { break }
    left = work_left(goal, cluster.after(shot))
    if left < least { (best, least) = (shot, left) }
  }

  best
}

// A rough measure of how far a puzzle is from solved. It's zero just when it is.
fn work_left(goal: Int, cluster: Cluster) -> Int {
  claim (result == 0) == puzzles.is_solved(cluster.atoms, goal)

  found = flaws.find(cluster.atoms)
  (holes, missing) = (found.holes.size, max(0, goal - cluster.atoms.size))

  // One shot can both fill a hole and supply a missing atom, so the larger count matters most.
  4 * max(holes, missing) + min(holes, missing) + found.seam_atoms.size
}

// Of two shots that help equally, the earlier wins, so the plainest come first.
fn candidates(goal: Int, atoms: [Point]) -> List<Shot> {
  found = flaws.find(atoms)
  var shots = found.holes.map(hole => sights.straight_in(hole.vector(), 2))
  if atoms.size < goal {
    for n in 0..12 {
      shots.push(Shot { bearing: spread(atoms.size + n), offset: 0, speed: 2 })
    }
  }

  for hole in found.holes[..min(3, found.holes.size)] { shots.append(along_rows(atoms, hole)) }

  if found.count() > 0 {
    for n in 0..150 {
      shots.push(Shot { bearing: spread(n), offset: (n % 5 - 2) * 9, speed: 6 + n % 3 })
    }
  }

  shots
}

// Steps of 137° spread shots evenly around the cluster, however few there are.
fn spread(step: Size) -> Bearing { step * 137 % 360 }

// Shots that push each of the rows that end at a hole.
fn along_rows(atoms: [Point], hole: Point) -> List<Shot> {
  var shots = List<Shot>()
  for atom in atoms.filter(atom => atom.is_within(bonds.reach, hole)) {
    line = sights.pulled_back(hole.vector(), atom.vector())
    for speed in [4, 5, 6] { shots.push(Shot { ..line, speed }) }
  }

  shots
}
