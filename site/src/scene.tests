import ./point { from_picture }
import ./samples { chipped_hexagon }

test "each pair of neighbors gets one bond" {
  pairs = bonds_between(from_picture(" o\no o o")).map(bond => (bond.from, bond.to))
  expect pairs == [(0, 1), (0, 2), (1, 2), (2, 3)]
}

// A whole hexagon of 19 atoms has 42 bonds, and the missing atom had four of them.
expect at_rest(Cluster(chipped_hexagon())).bonds.size == 38
