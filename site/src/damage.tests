import ./samples { at, block }

test "each limit falls where it should" {
  expect not atoms_are_undamaged([]) and atoms_are_undamaged(block(1))
  expect atoms_are_undamaged(block(150)) and not atoms_are_undamaged(block(151))
  expect atoms_are_undamaged([at(0, 0), at(800, 0)])
    and not atoms_are_undamaged([at(0, 0), at(799, 0)])
  expect atoms_are_undamaged([at(0, 0), at(0, 1249)])
    and not atoms_are_undamaged([at(0, 0), at(0, 1250)])
  expect atoms_are_undamaged([at(-90_000, 120_000)])
    and not atoms_are_undamaged([at(-90_000, 120_001)])
}

test "no coordinate is too large to judge" {
  far = each(Int.min_value(), Int.max_value())
  expect not atoms_are_undamaged([at(0, 0), at(far, 0)])
    and not atoms_are_undamaged([at(0, far), at(0, 0)])
}
