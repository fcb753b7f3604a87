import random
import ./cluster { Cluster }
import ./damage
import ./puzzles { Puzzle }
import ./samples { block, buried_challenge, miss, push, shots_from }

// A link in the page's own form, whatever it holds.
pub fn forged(title: Str, goal: Int, atoms: [Point], shots: [Shot], par: Int? = none) -> Text {
  codec.base64_url(pack(Contents { title, goal, atoms, shots, par }))
}

test "a link opens the puzzle that it was written from" {
  expect open(write(buried_challenge())) == buried_challenge()
}

test "the form of a link stays as it is, since links are kept" {
  puzzle = Challenge {
    title: "ñ",
    goal: 3,
    atoms: [Point { x: -500, y: 1 }, Point { x: 500, y: 0 }],
    solution: [push],
  }

  expect codec.from_base64(write(puzzle))
    == codec.from_hex("0103020102" + "7ffe0c8001f4" + "800001800000" + "02d3c5" + "c3b1")
  expect codec.from_base64(write(Challenge { ..puzzle, chosen_par: 40 }))
    == codec.from_hex("0203020102" + "7ffe0c8001f4" + "800001800000" + "02d3c5" + "c3b1" + "28")
}

test "any title, goal, par and shots read back" (
  title: Title,
  goal: Goal,
  solution: Solution,
  chosen_par: Par?,
) {
  puzzle = Challenge { title, goal, atoms: block(9), solution, chosen_par }
  expect read(write(puzzle)) == puzzle
}

test "the largest puzzle reads back, from a link that leaves 400 characters for the address" {
  puzzle = Challenge {
    title: "🙂".repeat(40),
    goal: 150,
    atoms: block(150).map(atom => atom.plus(Point { x: -105_000, y: 90_000 })),
    solution: List.filled(40, Shot { bearing: 359, offset: 60, speed: 10 }),
  }

  expect write(puzzle).size == 1580 and read(write(puzzle)) == puzzle
  with_par = Challenge { ..puzzle, chosen_par: 40 }
  expect write(with_par).size == 1582 and read(write(with_par)) == with_par
}

test "a link that's cut short anywhere, or has anything added, can't be read" {
  whole = write(Challenge { ..buried_challenge(), chosen_par: each(none, some(3)) })
  for size in 0..whole.size { expect open(whole[..size]) fails Refusal.unreadable }
  for extra in ["A", "AAAA", "=", " ", "."] { expect open(whole + extra) fails Refusal.unreadable }
}

test "a link that's written correctly is refused if it breaks a limit" {
  atoms = Puzzle.buried.start().atoms
  expect open(forged("A", 37, atoms, List.filled(39, miss) + [push])).solution.size == 40
  for text in [
    forged("A", 37, atoms, List.filled(40, miss) + [push]),
    forged("A", 37, atoms, []),
    forged("A", 0, atoms, [push]),
    forged("A", 151, atoms, [push]),
    forged("A", 37, atoms, [push], par: 0),
    forged("A", 37, atoms, [push], par: 41),
    forged("", 37, atoms, [push]),
    forged("A".repeat(41), 37, atoms, [push]),
  ] {
    expect open(text) fails Refusal.over_a_limit
  }

  expect open(forged("A", 37, block(151), [push])) fails Refusal.starts_damaged
}

test "a link with any byte changed is refused or is fair, and never panics" (
  at: u8,
  byte: u8,
  chosen_par: Par?,
) {
  set_time_limit(120s)
  var bytes = pack(contents_of(Challenge { ..buried_challenge(), chosen_par }))
  bytes[at % bytes.size] = byte
  opened = open(codec.base64_url(bytes)) catch _ { return }

  var cluster = Cluster.exactly(opened.atoms)
  expect not puzzles.is_solved(cluster.atoms, opened.goal)
  for shot in opened.solution { _ = cluster.fire(shot) }
  expect puzzles.is_solved(cluster.atoms, opened.goal) and cluster.fired <= opened.identity().par
}

// A link's atoms needn't be at rest. These are as tight or as loose as they can be, in rows or
// squares, and as far as they can be from the middle.
fn expect_odd_start_to_be_judged(seed: u32) {
  var rng = random.new(u64(seed))
  (size, across) = (2 + rng.below(148), 1 + rng.below(13))
  (step, shift, row) = [(800, 400, 693), (800, 0, 800), (1249, 624, 1081)][rng.below(3)]
  away = [0, 0, -75_000][rng.below(3)]
  atoms = List.filled_by(size, n => Point {
    x: n % across * step + n / across % 2 * shift - across * step / 2,
    y: n / across * row - size / across * row / 2 + away,
  })

  shots = shots_from(seed, 2).map(((bearing, offset, speed)) => Shot { bearing, offset, speed })
  expect open(forged("A", 150, atoms, shots)) fails Refusal.not_solved | Refusal.starts_damaged
  if damage.atoms_are_undamaged(atoms) and challenge.replay(atoms, shots[..1]) is some(cluster) {
    expect damage.atoms_are_undamaged(cluster.atoms)
  }
}

test "a start that no player could have made is judged without a panic" (seed: u32) {
  set_time_limit(120s)
  expect_odd_start_to_be_judged(seed)
}

test "so is the tight one whose bursting once overflowed" { expect_odd_start_to_be_judged(520) }
