// Which atoms touch, and which hang together.
import ./point { Point, is_nearer }

// Atoms are neighbors if they're closer than this. It allows for a stretched bond, and is well
// short of the diagonal of a square, which is 1414.
pub const reach = 1250

// Returns the indexes of the atoms that touch the one at `index`.
pub fn neighbors(atoms: [Point], index: Int) -> List<Int> {
  require 0 <= index < atoms.size
  claim every other in result { 0 <= other < atoms.size }
  claim every later in 0..result.size {
    every earlier in 0..later { result[earlier] < result[later] }
  }

  claim every other in 0..atoms.size {
    result.has(other) == (other != index and are_close(atoms[index], atoms[other]))
  }

  var found = List<Int>()
  for other, atom in atoms {
    if other != index and atoms[index].is_within(reach, atom) { found.push(other) }
  }

  found
}

// Two atoms are close if their centers are less than one and a quarter widths apart.
spec fn are_close(a: Point, b: Point) -> Bool { is_nearer(a, b, 1250) }

pub proof fn neighbors_are_mutual(atoms: [Point], a: Int, b: Int) {
  require 0 <= a < atoms.size, 0 <= b < atoms.size
  claim neighbors(atoms, a).has(b) == neighbors(atoms, b).has(a)
}

// A group of atoms hangs together if it can be listed so that each one touches an earlier one.
pub spec fn hangs_together(atoms: [Point], group: [Int]) -> Bool {
  (every index in group { 0 <= index < atoms.size })
    and (every later in 0..group.size {
      every earlier in 0..later { group[earlier] != group[later] }
    })
    and every later in 1..group.size {
      any earlier in 0..later { are_close(atoms[group[earlier]], atoms[group[later]]) }
    }
}

// No atom outside the group touches one that's in it.
pub spec fn is_whole(atoms: [Point], group: [Int]) -> Bool {
  every inside in group {
    0 <= inside < atoms.size and every other in 0..atoms.size {
      if are_close(atoms[inside], atoms[other]) { group.has(other) }
    }
  }
}

// Says of each atom whether it's in the largest piece.
pub fn in_largest_piece(atoms: [Point]) -> List<Bool> {
  claim result.size == atoms.size
  claim every index in 0..atoms.size { result[index] == largest_piece(atoms).has(index) }

  largest = largest_piece(atoms)
  List.filled_by(atoms.size, index => largest.has(index))
}

// The indexes of the largest piece that bonds hold together. If there's a tie, that's the piece
// with the earliest atom.
pub fn largest_piece(atoms: [Point]) -> List<Int> {
  claim hangs_together(atoms, result) and is_whole(atoms, result)
  claim every rival: List<Int> {
    if hangs_together(atoms, rival) { rival.size <= result.size }
  }

  // A group can be listed from any of its atoms, so none that's as large has an earlier one.
  claim every rival: List<Int> {
    if hangs_together(atoms, rival) and rival.size == result.size and rival.size > 0 {
      result[0] <= rival[0]
    }
  }

  var largest = List<Int>()
  for index in 0..atoms.size {
    invariant largest.is_empty() or largest[0] < index

    // No group that starts at an earlier atom beats the largest so far.
    invariant every rival: List<Int> {
      if hangs_together(atoms, rival) and rival.size > 0 and rival[0] < index {
        rival.size < largest.size or (rival.size == largest.size and largest[0] <= rival[0])
      }
    }

    if largest.has(index) {
      proof holds_any_group_from(atoms, largest, index)
      continue
    }

    piece = piece_around(atoms, index)
    proof holds_any_group_from(atoms, piece, index)
    if piece.size > largest.size { largest = piece }
  }

  largest
}

fn piece_around(atoms: [Point], first: Int) -> List<Int> {
  require 0 <= first < atoms.size
  claim result.first() == first and hangs_together(atoms, result) and is_whole(atoms, result)

  var piece: List<Int> = [first]
  var done = 0
  while done < piece.size {
    invariant 0 <= done <= piece.size and piece.first() == first and hangs_together(atoms, piece)

    // The atoms that are done have all their neighbors in the piece.
    invariant every at in 0..done {
      every other in 0..atoms.size {
        if are_close(atoms[piece[at]], atoms[other]) { piece.has(other) }
      }
    }

    around = neighbors(atoms, piece[done])
    piece.append(around.filter(neighbor => not piece.has(neighbor)))
    done += 1
  }

  piece
}

// A group that starts in a whole piece can't leave it, so it's no larger.
proof fn holds_any_group_from(atoms: [Point], piece: [Int], start: Int) {
  require is_whole(atoms, piece), piece.has(start)
  claim every group: List<Int> {
    if hangs_together(atoms, group) and group.size > 0 and group[0] == start {
      group.size <= piece.size
    }
  } by {
    stays_inside(atoms, piece, group, group.size)
    pigeonhole(group, index => index, piece)
  }
}

proof fn stays_inside(atoms: [Point], piece: [Int], group: [Int], count: Int) {
  require is_whole(atoms, piece),
    hangs_together(atoms, group),
    1 <= count <= group.size,
    piece.has(group[0])
  claim every at in 0..count { piece.has(group[at]) }

  if count > 1 { stays_inside(atoms, piece, group, count - 1) }
}
