// Tells whether a cluster is one that playing could have left.
//
// The checks come first. Each `x_spec` at the end is what the check `x` is proved to agree with.
// The specs have their own copies of the limits, so that one slip can't change both.
import ./bonds { hangs_together }
import ./cluster { Cluster, max_atoms }
import ./point { Point, is_nearer }

const least_spacing = 800
const furthest_out = 150_000

// At a shot a second, this would take over thirty years.
const max_count = 1_000_000_000

pub type Damage = no_atoms | too_many | too_far_out | too_close | in_pieces

pub fn cluster_is_undamaged(cluster: Cluster) -> Bool {
  claim result == cluster_is_undamaged_spec(cluster)

  // The books balance, so these two limit the other counts.
  cluster.fired <= max_count
    and cluster.knocked_out <= max_count
    and atoms_are_undamaged(cluster.atoms)
}

pub fn atoms_are_undamaged(atoms: [Point]) -> Bool {
  claim result == atoms_are_undamaged_spec(atoms)

  find(atoms) is none
}

pub fn find(atoms: [Point]) -> Damage? {
  claim (result is none) == atoms_are_undamaged_spec(atoms)

  // The later tests would be slow for too many atoms, and overflow for one that's too far out.
  if atoms.is_empty() { return :no_atoms }
  if atoms.size > max_atoms { return :too_many }
  if not atoms.all(is_in_bounds) { return :too_far_out }
  if not are_apart(atoms) { return :too_close }
  if are_one_piece(atoms) { none } else { :in_pieces }
}

fn is_in_bounds(atom: Point) -> Bool {
  claim result == (atom.x * atom.x + atom.y * atom.y <= 150_000 * 150_000)

  -furthest_out <= atom.x <= furthest_out
    and -furthest_out <= atom.y <= furthest_out
    and atom.dot(atom) <= furthest_out * furthest_out
}

fn are_apart(atoms: [Point]) -> Bool {
  claim result == are_apart_spec(atoms)

  for later, atom in atoms {
    if atoms[..later].any(earlier => earlier.is_within(least_spacing, atom)) { return false }
  }

  true
}

fn are_one_piece(atoms: [Point]) -> Bool {
  claim result == are_one_piece_spec(atoms)

  largest = bonds.largest_piece(atoms)
  proof pigeonhole_in_range(largest, index => index, 0, atoms.size)
  largest.size == atoms.size
}

// Its atoms are undamaged, and no count is over a billion, so that no shot can overflow one.
pub spec fn cluster_is_undamaged_spec(cluster: Cluster) -> Bool {
  atoms_are_undamaged_spec(cluster.atoms)
    and cluster.fired <= 1_000_000_000
    and cluster.stuck <= 1_000_000_000
    and cluster.never_stuck <= 1_000_000_000
    and cluster.knocked_out <= 1_000_000_000
}

// There are 1 to 150 atoms, in one piece. None is over 150 widths from the middle of the chamber,
// and no two are less than 0.8 apart.
pub spec fn atoms_are_undamaged_spec(atoms: [Point]) -> Bool {
  1 <= atoms.size <= 150
    and (every atom in atoms { atom.x * atom.x + atom.y * atom.y <= 150_000 * 150_000 })
    and are_apart_spec(atoms)
    and are_one_piece_spec(atoms)
}

spec fn are_apart_spec(atoms: [Point]) -> Bool {
  every later in 0..atoms.size {
    every earlier in 0..later { not is_nearer(atoms[earlier], atoms[later], 800) }
  }
}

spec fn are_one_piece_spec(atoms: [Point]) -> Bool {
  any group: List<Int> { group.size == atoms.size and hangs_together(atoms, group) }
}
