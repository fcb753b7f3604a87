import random
import ./puzzles { Puzzle, is_solved }
import ./rest { left_alone, longest_move, tally }
import ./samples { at, block, hexagon, played, shots_from }
import ./shot { Shot }
import ./tampering { written }

test "the open spots are the holes, and one for each place beside a bond" {
  expect open_spots(Puzzle.seed.start().atoms).size == 6
  expect open_spots(block(2)).size == 2 and open_spots(block(1)) == []

  // Three are beside each of the six edges.
  buried = Puzzle.buried.start().atoms
  expect open_spots(buried).size == 19 and open_spots(buried)[0] == flaws.find(buried).holes[0]
}

test "a click takes the nearest atom within half a width, and else the nearest open spot" {
  (atoms, spots) = ([at(0, 0), at(800, 0)], [at(0, 850), at(600, 850)])
  expect change_at(at(450, 0), atoms, spots) == :remove(at(800, 0))
  expect change_at(at(0, 499), atoms, spots) == :remove(at(0, 0))
  expect change_at(at(0, 500), atoms, spots) == :fill(at(0, 850))
  expect change_at(at(350, 850), atoms, spots) == :fill(at(600, 850))
  expect change_at(at(0, 1350), atoms, spots) is none
}

test "a gap can be moved to the top row, where another shot fills it" {
  start = Puzzle.one_gap.start().atoms
  whole = apply(start, :fill(open_spots(start)[0]))
  expect whole.size == 37 and is_solved(whole, 37)

  chipped = apply(whole, :remove(whole[1]))
  expect chipped.size == 36 and flaws.find(chipped).holes.size == 1
  expect is_solved(
    Cluster.exactly(chipped).after(Shot { bearing: 350, offset: 0, speed: 2 }).atoms,
    37,
  )
}

test "an edit that would leave a damaged cluster is refused, with the reason" {
  expect apply(block(1), :remove(at(0, 0))) fails Damage.no_atoms
  expect apply(block(150), :fill(at(500, -866))) fails Damage.too_many
  expect apply(block(149), :fill(at(500, -866))).size == 150

  // A row that's been stretched is too far from its other half to be drawn back.
  row = List.filled_by(5, n => at(1200 * n, 0))
  expect apply(row, :remove(row[2])) fails Damage.in_pieces
}

test "an edit leaves a seam only if that would last" {
  // These are the middle atom, and the second from the left in the third row and in the sixth.
  (puzzle, index, on_seams) =
    each((Puzzle.seed, 3, 0), (Puzzle.moth_eaten, 11, 0), (Puzzle.moth_eaten, 34, 2))

  atoms = puzzle.start().atoms
  after = apply(atoms, :remove(atoms[index]))
  expect after.size == atoms.size - 1 and flaws.find(after).seam_atoms.size == on_seams
}

test "after any edit the atoms are at rest, undamaged, and one more or one fewer" (
  puzzle: Puzzle,
  seed: u32,
) {
  set_time_limit(120s)
  var rng = random.new(u64(seed))
  atoms = played(puzzle, shots_from(seed, 1)).atoms
  places = if rng.below(2) == 0 { open_spots(atoms) } else { atoms }
  if places.is_empty() { return }

  change = change_at(places[rng.below(places.size)], atoms, open_spots(atoms))
    else panic("a click on an atom or a spot did nothing")

  // The test above has the removals that may be refused.
  if change is :remove(gone) and written(atoms.filter(atom => atom != gone)).is_damaged() { return }

  after = apply(atoms, change)
  expect after.size == atoms.size + (if change is :fill(_) { 1 } else { -1 })
  expect not written(after).is_damaged() and longest_move(after, left_alone(after)) < 2.5
}

test "whichever atom is taken from an even crystal, it's left with the flaws that it keeps" {
  set_time_limit(180s)
  atoms = each(
    Puzzle.seed.start().atoms,
    Puzzle.buried.start().atoms,
    Puzzle.moth_eaten.start().atoms,
    hexagon(),
    block(6, across: 3),
    block(9, across: 3),
  )

  for atom in atoms {
    if written(atoms.filter(other => other != atom)).is_damaged() { continue }

    after = apply(atoms, :remove(atom))
    later = left_alone(after)
    expect longest_move(after, later) < 2.5 and tally(later) == tally(after)
  }
}

test "an atom that's squeezed in beside a seam throws none off" {
  set_time_limit(120s)
  atoms = each(Puzzle.seam, Puzzle.three_grains, Puzzle.flash_frozen).start().atoms
  for spot in open_spots(atoms).filter(spot => atoms.any(atom => atom.is_within(950, spot))) {
    expect longest_move(atoms + [spot], apply(atoms, :fill(spot))) < 1000.0
  }
}
