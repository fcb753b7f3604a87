// Which atoms touch, and which hang together.
import ./point { Point, is_nearer }

// Atoms are neighbors if they're closer than this. It allows for a stretched bond, and is well
// short of the diagonal of a square, which is 1414.
pub const reach = 1250

// Returns the indexes of the atoms that touch the one at `index`.
pub fn neighbors(atoms: [Point], index: Int) -> List<Int> {
  require 0 <= index < atoms.size
  claim every other in result { 0 <= other < atoms.size }
  claim every other in 0..atoms.size {
    result.has(other) == (other != index and are_close(atoms[index], atoms[other]))
  }

  var found = List<Int>()
  for other, atom in atoms {
    if other != index and atoms[index].is_within(reach, atom) { found.push(other) }
  }

  found
}

// Two atoms are close if their centers are less than one and a quarter widths apart.
spec fn are_close(a: Point, b: Point) -> Bool { is_nearer(a, b, 1250) }

pub proof fn neighbors_are_mutual(atoms: [Point], a: Int, b: Int) {
  require 0 <= a < atoms.size, 0 <= b < atoms.size
  claim neighbors(atoms, a).has(b) == neighbors(atoms, b).has(a)
}

// Says of each atom whether it's in the largest piece that bonds hold together. If there's a tie,
// that's the piece with the earliest atom.
pub fn in_largest_piece(atoms: [Point]) -> List<Bool> {
  claim result.size == atoms.size

  var largest = Set<Int>()
  for index in 0..atoms.size {
    if largest.has(index) { continue }
    piece = piece_around(atoms, index)
    if piece.size > largest.size { largest = piece }
  }

  List.filled_by(atoms.size, index => largest.has(index))
}

fn piece_around(atoms: [Point], first: Int) -> Set<Int> {
  var piece = Set.of([first])
  var waiting: List<Int> = [first]
  while waiting.pop() is some(index) {
    for neighbor in neighbors(atoms, index) {
      if not piece.has(neighbor) {
        piece.add(neighbor)
        waiting.push(neighbor)
      }
    }
  }

  piece
}
