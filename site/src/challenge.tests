import ./puzzles { Puzzle }
import ./samples { block, buried_challenge, miss, push }

test "a puzzle is fair only if it starts undamaged and unsolved, and its shots solve it" {
  fair = buried_challenge()
  expect fair.fault() is none
  expect Challenge { ..fair, solution: [miss, push] }.fault() is none
  expect Challenge { ..fair, solution: [miss] }.fault() == :not_solved
  expect Challenge { ..fair, goal: 38 }.fault() == :not_solved

  crowded = fair.atoms + [fair.atoms[0].plus(Point { x: -500, y: 0 })]
  expect Challenge { ..fair, atoms: crowded }.fault() == :starts_damaged
  expect Challenge { ..fair, atoms: [] }.fault() == :starts_damaged
  expect Challenge { ..fair, atoms: Puzzle.seed.start().atoms, goal: 7 }.fault() == :starts_solved
}

test "a puzzle is fair only if its shots are within its par" {
  two_shots = Challenge { ..buried_challenge(), solution: [miss, push] }
  expect Challenge { ..two_shots, chosen_par: 1 }.fault() == :over_par
  for par in [2, 3, 40] {
    expect Challenge { ..two_shots, chosen_par: par }.fault() is none
  }
}

test "shots that solve a puzzle and then spoil it don't count" {
  spoiler = Shot { bearing: 90, offset: 3, speed: 10 }
  expect Challenge { ..buried_challenge(), solution: [push, spoiler] }.fault() == :not_solved
}

test "no shot can be fired at a full chamber" {
  expect replay(Cluster(block(149)).atoms, [miss]) is not none
  expect replay(Cluster(block(150)).atoms, [miss]) is none
}

test "atoms that aren't centered start where they are" {
  expect replay(block(5), [])?.atoms == block(5)
}

test "a title is counted in characters, and not in bytes" {
  expect Title.of("🙂".repeat(40)) is not none and Title.of("a") is not none
  expect Title.of("a".repeat(41)) is none and Title.of("") is none
}
