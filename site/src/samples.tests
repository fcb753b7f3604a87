// Clusters for tests to share.
import ./point { Point, from_picture, middle_of }

pub fn centered(picture: Str) -> List<Point> {
  atoms = from_picture(picture)
  middle = middle_of(atoms)
  atoms.map(atom => atom.minus(middle))
}

pub fn hexagon() -> List<Point> {
  centered("""
      o o o
     o o o o
    o o o o o
     o o o o
      o o o
    """)
}

// The hole is in the middle of the top edge.
pub fn chipped_hexagon() -> List<Point> {
  centered("""
      o   o
     o o o o
    o o o o o
     o o o o
      o o o
    """)
}
