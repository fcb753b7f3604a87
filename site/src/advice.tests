import ./puzzles { Puzzle }

test "following the advice solves every puzzle within par" {
  set_time_limit(120s)
  puzzle = each(Puzzle.all)
  var cluster = puzzle.start()
  while best_shot(puzzle.goal, cluster) is some(shot) { cluster = cluster.after(shot) }

  expect puzzle.is_solved_by(cluster)
  expect cluster.fired <= puzzle.par
}

test "an open gap gets a gentle shot, straight at it" {
  expect best_shot(37, Puzzle.one_gap.start()) == Shot { bearing: 71, offset: 0, speed: 2 }
}
