import ./point { from_picture }

const flower = from_picture(" o o\no o o\n o o")

expect neighbors(flower, 3) == [0, 1, 2, 4, 5, 6]
expect neighbors(flower, 0) == [1, 2, 3]

test "a stretched bond holds up to a width and a quarter" {
  expect neighbors([Point { x: 0, y: 0 }, Point { x: 750, y: 999 }], 0) == [1]
  expect neighbors([Point { x: 0, y: 0 }, Point { x: 750, y: 1000 }], 0) == []
}

test "the largest piece needn't hold the first atom" {
  atoms = from_picture("o o   o o o   o")
  expect in_largest_piece(atoms) == [false, false, true, true, true, false]
}

test "a piece is followed around a bend" {
  expect in_largest_piece(from_picture("o   o\n o o")) == [true, true, true, true]
}

test "of two equal pieces, the earlier is kept" {
  expect in_largest_piece(from_picture("o o   o o")) == [true, true, false, false]
}

expect in_largest_piece([]) == []
