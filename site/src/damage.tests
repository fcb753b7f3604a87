import ./samples { at, block }

test "each limit falls where it should" {
  expect not is_sound([]) and is_sound(block(1))
  expect is_sound(block(150)) and not is_sound(block(151))
  expect is_sound([at(0, 0), at(800, 0)]) and not is_sound([at(0, 0), at(799, 0)])
  expect is_sound([at(0, 0), at(0, 1249)]) and not is_sound([at(0, 0), at(0, 1250)])
  expect is_sound([at(-90_000, 120_000)]) and not is_sound([at(-90_000, 120_001)])
}

test "no coordinate is too large to judge" {
  far = each(Int.min_value(), Int.max_value())
  expect not is_sound([at(0, 0), at(far, 0)]) and not is_sound([at(0, far), at(0, 0)])
}
