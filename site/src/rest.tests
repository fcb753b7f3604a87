// Flaws are judged on a cluster at rest. These tests don't ask the game's own idea of rest. They
// leave the cluster alone for a long while, under plain friction, and see what happens.
import codec
import json
import sha256
import ./flaws
import ./impact
import ./physics { Body, Swarm }
import ./point { Point }
import ./puzzles { Puzzle }
import ./samples { at, needle, played, shots_from }
import ./shot { Shot }

// This is about four times as long as a shot takes.
pub fn left_alone(atoms: [Point]) -> List<Point> {
  var swarm = Swarm(atoms.map(atom => Body { position: atom.vector() }))
  for _ in 0..12_000 { swarm.step(1.5) }
  swarm.bodies.map(body => Point.nearest(body.position))
}

// In thousandths of a width, of which rounding alone accounts for up to 2.
pub fn longest_move(from: [Point], to: [Point]) -> F64 {
  moves = List.filled_by(from.size, index => (to[index].vector() - from[index].vector()).length())
  1000.0 * (moves.max() else 0.0)
}

pub fn tally(atoms: [Point]) -> (Int, List<Int>) {
  found = flaws.find(atoms)
  (found.holes.size, found.seam_atoms)
}

test "a shot waits for an atom that's still on its way" {
  expect tally(played(:seam, [(72, 20, 9)]).atoms) == (1, [])
}

test "a piece that's being drawn back to the cluster isn't counted as lost" {
  // Its five atoms come to a halt near the end of the cluster's range.
  expect played(:moth_eaten, [(180, -1, 9)]).atoms.size == 57
}

test "shots that once ended too soon leave a cluster at rest, with the flaws that it keeps" {
  (puzzle, shots): (Puzzle, List<(Int, Int, Int)>) = each(
    (Puzzle.seam, [(72, 20, 9)]),
    (Puzzle.seam, [(184, -6, 7)]),
    (Puzzle.three_grains, [(249, -22, 6)]),
    (Puzzle.flash_frozen, [(126, -46, 5)]),
    (Puzzle.flash_frozen, [(110, -39, 8)]),
  )

  atoms = played(puzzle, shots).atoms
  later = left_alone(atoms)
  expect longest_move(atoms, later) < 2.5
  expect tally(later) == tally(atoms)
}

test "a needle that's hit from the side straightens before it's judged" {
  atoms = needle(50).after(Shot { bearing: 136, offset: 12, speed: 9 }).atoms
  expect atoms.size == 57 and tally(atoms) == (0, [])
}

test "whatever the shots, no atom moves once they're over" (puzzle: Puzzle, seed: u32) {
  set_time_limit(120s)

  // The first shot is aimed at the middle, since a miss would leave the puzzle as it starts.
  shots = shots_from(seed, 3)
  atoms = played(puzzle, [(shots[0].0, shots[0].1 / 4, shots[0].2)] + shots[1..]).atoms
  expect longest_move(atoms, left_alone(atoms)) < 2.5
}

test "wherever a needle is hit, it's left with the flaws that it keeps" {
  set_time_limit(180s)
  length = each(30, 55, 80, 140)
  start = needle(length)
  for (bearing, offset, speed) in shots_from(u32(length), 8) {
    atoms = start.after(Shot { bearing, offset, speed }).atoms
    later = left_alone(atoms)
    expect longest_move(atoms, later) < 5.0 and tally(later) == tally(atoms)
  }
}

fn digest(text: Str) -> Text { codec.hex(sha256.sha256(text)) }

// A link holds shots, so it may stop opening if any of them ends elsewhere. Don't rewrite the
// answers in these three tests.
test "shots that came to rest in earlier versions end just where they did" {
  set_time_limit(120s)
  ends = Puzzle.all.map(puzzle => played(puzzle, shots_from(u32(puzzle.number()), 8)))
  expect digest(json.encode(ends + [needle(143)]))
    == "52dea60b3291639fff21fc1323a513fa2b3118602fcb31fb88ca02a5756356ee"
}

test "so does one that comes to rest just before the strides would begin" {
  expect needle(40).after(Shot { bearing: 249, offset: -11, speed: 5 }).atoms[1] == at(-1232, 7857)
}

test "so do shots that need strides, and edits that topple" {
  set_time_limit(120s)
  start = needle(70)
  var ends = shots_from(70, 12)
    .map(((bearing, offset, speed)) => { start.after(Shot { bearing, offset, speed }).atoms })

  for atoms in [Puzzle.seed.start().atoms, Puzzle.moth_eaten.start().atoms] {
    for gone in atoms { ends.push(impact.quench(atoms.filter(atom => atom != gone))) }
  }

  expect digest(json.encode(ends))
    == "0b24d6fde6334eaa711c77f301c70cf5f4986d6d5a4af053115fecb8c37175c5"
}

test "each puzzle starts with the flaws that it would keep" {
  atoms = each(Puzzle.all).start().atoms
  later = left_alone(atoms)
  expect longest_move(atoms, later) < 5.0
  expect tally(later) == tally(atoms)
}
