import ./bonds
import ./shot { Shot }

// Each shot is a bearing, an offset and a speed.
fn solution(puzzle: Puzzle) -> List<(Int, Int, Int)> {
  match puzzle {
    :one_gap => [(70, 0, 2)]
    :chipped => [(0, 0, 2), (250, 0, 2), (125, 0, 2)]
    :well => [(30, -4, 4), (30, -4, 5), (30, -4, 2)]
    :buried => [(90, 0, 5)]
    :seam => [(45, 0, 7)]
    :moth_eaten => [(15, -9, 5), (90, 9, 7), (0, -27, 2), (60, 0, 2), (180, 0, 2)]
    :three_grains => [(0, 18, 5)]
    :flash_frozen => [(305, 9, 7)]
    :seed => seed_bearings.map(bearing => (bearing, 0, 2))
  }
}

const seed_bearings: List<Int> = [
  0, 137, 274, 51, 188, 325, 112, 239, 16, 153, 290, 67, 204, 341, 118, 255, 32, 199, 306, 83, 220,
  7, 134, 271, 58, 185, 322, 99, 236, 13,
]

test "every puzzle starts unsolved, and can be solved within par" {
  puzzle = each(Puzzle.all)
  var cluster = puzzle.start()
  expect bonds.in_largest_piece(cluster.atoms).all(is_in => is_in)
  for (bearing, offset, speed) in solution(puzzle) {
    expect not puzzle.is_solved_by(cluster)
    _ = cluster.fire(Shot { bearing, offset, speed })
  }

  expect puzzle.is_solved_by(cluster)
  expect stars_for(cluster.fired, puzzle.par) == 3
}

test "gentle shots at the middle don't heal the seam" {
  shot = Shot { bearing: 20 * each(0..18), offset: 0, speed: each(1, 3) }
  expect not flaws.find(Puzzle.seam.start().after(shot).atoms).seam_atoms.is_empty()
}

test "a flawless crystal that's an atom short doesn't count" {
  cluster = Puzzle.buried.start().after(Shot { bearing: 90, offset: 0, speed: 6 })
  expect flaws.find(cluster.atoms).count() == 0 and cluster.atoms.size == 36
  expect not Puzzle.buried.is_solved_by(cluster)
}

expect [3, 4, 7, 8].map(shots => stars_for(shots, Puzzle.chipped.par)) == [3, 2, 2, 1]
expect Puzzle.one_gap.next() == :chipped and Puzzle.seed.next() is none
