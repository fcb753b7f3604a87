// Putting atoms in and taking them out by hand.
import ./cluster { Cluster, max_atoms }
import ./damage { Damage }
import ./flaws
import ./impact
import ./point { Point, is_nearer }

const pick_distance = 500

// Two bonds that border one spot disagree a little about where it is.
const same_spot = 300

pub type Change = remove(atom: Point) | fill(spot: Point)

// The holes, and then the other spots where an atom can be put.
pub fn open_spots(atoms: [Point]) -> List<Point> {
  var spots = flaws.find(atoms).holes
  for corner in flaws.empty_corners(atoms) {
    if not spots.any(spot => spot.is_within(same_spot, corner)) { spots.push(corner) }
  }

  spots
}

// What a click would do. An atom comes before an open spot, even one that's nearer.
pub fn change_at(click: Point, atoms: [Point], spots: [Point]) -> Change? {
  spec is_on_atom = any atom in atoms { is_nearer(atom, click, 500) }
  spec is_on_spot = any spot in spots { is_nearer(spot, click, 500) }
  claim match result {
    some(:remove(atom)) => atoms.has(atom) and is_nearer(atom, click, 500)
    some(:fill(spot)) => spots.has(spot) and is_nearer(spot, click, 500) and not is_on_atom
    none => not is_on_atom and not is_on_spot
  }

  if picked(click, atoms) is some(atom) { return :remove(atom) }
  :fill(try picked(click, spots))
}

fn picked(click: Point, places: [Point]) -> Point? {
  nearest(click, places.filter(place => place.is_within(pick_distance, click)))
}

pub fn nearest(to: Point, places: [Point]) -> Point? {
  places.min_by(place => place.minus(to).dot(place.minus(to)))
}

// Returns the atoms at rest after the change, or fails with the damage that it would do.
pub fn apply(atoms: [Point], change: Change) -> List<Point> {
  claim if succeeds { damage.atoms_are_undamaged_spec(result) }
  claim if succeeds and change is :fill(_) { result.size == atoms.size + 1 }

  changed = match change {
    :remove(removed) => atoms.filter(atom => atom != removed)
    :fill(spot) => atoms + [spot]
  }

  if changed.size > max_atoms { fail Damage.too_many }

  // Shots are aimed from the middle of the chamber, so the cluster has to stay there.
  resting = Cluster(impact.quench(changed)).atoms
  if damage.find(resting) is some(found) { fail found }
  resting
}
