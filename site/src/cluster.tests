import ./puzzles { Puzzle }
import ./samples { hexagon }

fn books(cluster: Cluster) -> (Int, Int, Int) { (cluster.fired, cluster.added(), cluster.lost()) }

test "an atom that sticks is added, and one that misses is lost" {
  var cluster = Cluster(hexagon())
  expect cluster.fire(Shot { bearing: 10, offset: 0, speed: 1 }).did_stick()
  expect books(cluster) == (1, 1, 0)

  before = copy cluster.atoms
  expect not cluster.fire(Shot { bearing: 0, offset: 60, speed: 1 }).did_stick()
  expect books(cluster) == (2, 1, 1)
  expect cluster.atoms == before
}

test "a hard shot along a row knocks out the far atom, as in a Newton's cradle" {
  var cluster = Cluster(hexagon())
  outcome = cluster.fire(Shot { bearing: 90, offset: 0, speed: 6 })
  expect outcome.did_stick() and outcome.knocked_out() == 1
  expect not outcome.stayed[7]
  expect books(cluster) == (1, 0, 1)
  expect cluster.originals_left == 18
}

test "after any shots, the cluster is one centered piece with no atoms overlapping" (
  shots: [Shot; 4],
) {
  var cluster = Cluster(hexagon())
  var gone = 0
  for shot in shots {
    gone += cluster.fire(shot).stayed.count(is_staying => not is_staying)
    atoms = cluster.atoms
    expect bonds.in_largest_piece(atoms).all(is_in => is_in)
    expect middle_of(atoms) == Point { x: 0, y: 0 }
    expect atoms.all(atom => atoms.count(other => atom.is_within(900, other)) == 1)
  }

  expect books(cluster) == (4, 4 - gone, gone)
}

test "a lone atom can be shot at" (shot: Shot) {
  expect Cluster([Point { x: 0, y: 0 }]).after(shot).atoms.size >= 1
}

test "a large cluster takes the hardest shots without overlapping or staying warm" {
  var cluster = Puzzle.flash_frozen.start()
  for n in 0..12 {
    outcome = cluster.fire(Shot { bearing: n * 137 % 360, offset: (n % 5 - 2) * 9, speed: 10 })
    expect (outcome.frames.last()?.temperature else 1.0) < 0.0001
    expect cluster.atoms.all(atom => cluster.atoms.count(other => atom.is_within(900, other)) == 1)
  }
}
