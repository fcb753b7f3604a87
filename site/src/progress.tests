import ./samples { block, shots_from }
import ./shot { Shot }
import ./tampering { Tampering, save_with, tampered, written }

fn read(text: Str) -> Progress { Progress.from_saved(text) else panic("it can't be read") }

fn expect_only_one_gap_lost(progress: Progress) {
  expect Puzzle.all.filter(puzzle => progress.was_damaged(puzzle)) == [Puzzle.one_gap]
  expect not progress.clusters.has("one_gap") and progress.cluster_in(:buried).atoms == block(5)
  expect progress.best(:one_gap) == 1 and progress.best(:buried) == 2
}

test "a cluster is dropped if the plain model calls it damaged, and else is kept as it was saved" (
  kind: Tampering,
  seed: u64,
) {
  cluster = tampered(kind, seed)
  progress = read(save_with(json.encode(cluster)))
  if cluster.is_damaged() {
    expect_only_one_gap_lost(progress)
  } else {
    expect json.encode(progress.cluster_in(:one_gap)) == json.encode(cluster)
    expect not progress.was_damaged(:one_gap)
  }

  expect read(json.encode(progress)) == progress
}

test "a cluster that can't even be read spoils nothing else" {
  sound = json.encode(written(block(2)))
  most = "{Int.max_value()}"
  text = each(
    "null",
    "[]",
    sound.replace("1000", "1e40"),
    sound.replace("1000", "9".repeat(30)),
    sound.replace("1000", `"far"`),
    sound.replace(`"starting_size":2,`, ""),
    sound
      .replace(`"stuck":0`, `"stuck":` + most)
      .replace(`"never_stuck":1`, `"never_stuck":` + most),
  )

  expect_only_one_gap_lost(read(save_with(text)))
}

test "a cluster that's been put right is no longer called damaged" {
  save = save_with(json.encode(written(block(2))))
  progress = read(save.replace(`"clusters"`, `"damaged":["one_gap","well"],"clusters"`))
  expect not progress.was_damaged(:one_gap) and progress.was_damaged(:well)
}

expect ["", "[]", `{"clusters":`, `{"clusters":7}`, `{"fewest_shots":7}`].all(
  text => Progress.from_saved(text) is none
)

fn expect_to_read_back(puzzle: Puzzle, cluster: Cluster) {
  var progress = Progress { last_opened: puzzle }
  progress.keep(puzzle, cluster)
  expect Progress.from_saved(json.encode(progress)) == progress
}

test "a cluster that was made by playing is never taken for damaged" (puzzle: Puzzle, seed: u32) {
  set_time_limit(120s)
  var cluster = puzzle.start()
  expect_to_read_back(puzzle, cluster)
  for (bearing, offset, speed) in shots_from(seed, 2) {
    cluster = cluster.after(Shot { bearing, offset, speed })
    expect_to_read_back(puzzle, cluster)
  }
}

test "nor is one that the hardest shots have worn down to its last atoms" (seed: u32) {
  set_time_limit(120s)
  var cluster = Puzzle.seed.start()
  for (bearing, offset, _) in shots_from(seed, 8) {
    cluster = cluster.after(Shot { bearing, offset: offset / 4, speed: 10 })
    expect_to_read_back(:seed, cluster)
  }
}
