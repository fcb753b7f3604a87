// Builds clusters with real seams, by growing several crystals into one another.
import ./impact
import ./point { Point }
import ./vector { Vector }

// A perfect crystal that has an atom at (x, y), and is turned by some degrees.
pub data Grain { x: F64, y: F64, degrees: F64 }

// Each grain fills the part of a disk that's nearest to it, and then the atoms settle.
pub fn grown_together(grains: [Grain], radius: F64) -> List<Point> {
  var atoms = List<Point>()
  for grain in grains {
    for site in grain.sites() {
      is_nearest = grains.all(other => grain.distance_to(site) <= other.distance_to(site))
      spot = Point.nearest(site)
      has_room = not atoms.any(atom => atom.is_within(880, spot))
      if site.length() <= radius and is_nearest and has_room { atoms.push(spot) }
    }
  }

  impact.relax(atoms)
}

fn Grain.origin(self) -> Vector { Vector { x: @x, y: @y } }
fn Grain.distance_to(self, site: Vector) -> F64 { (site - @origin()).length() }

fn Grain.sites(self) -> List<Vector> {
  across = Vector { x: 1.0 }.turned(@degrees)
  aslant = across.turned(60.0)
  var sites = List<Vector>()
  for row in -9..=9 {
    for column in -9..=9 {
      sites.push(@origin() + across * F64(column) + aslant * F64(row))
    }
  }

  sites
}
