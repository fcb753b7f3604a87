import ./point { from_picture }

const flower = from_picture(" o o\no o o\n o o")

expect neighbors(flower, 3) == [0, 1, 2, 4, 5, 6]
expect neighbors(flower, 0) == [1, 2, 3]

test "a stretched bond holds up to a width and a quarter" {
  expect neighbors([Point { x: 0, y: 0 }, Point { x: 750, y: 999 }], 0) == [1]
  expect neighbors([Point { x: 0, y: 0 }, Point { x: 750, y: 1000 }], 0) == []
}

test "the largest piece needn't hold the first atom" {
  atoms = from_picture("o o   o o o   o")
  expect in_largest_piece(atoms) == [false, false, true, true, true, false]
}

test "a piece is followed around a bend" {
  expect in_largest_piece(from_picture("o   o\n o o")) == [true, true, true, true]
}

test "of two equal pieces, the earlier is kept" {
  expect in_largest_piece(from_picture("o o   o o")) == [true, true, false, false]
}

expect in_largest_piece([]) == []

// The model lets each atom copy its neighbors' lowest label, until every piece has just one.
test "the largest piece is the one that most atoms share a label with" (places: List<(u8, u8)>) {
  atoms = places.map(((x, y)) => Point { x: Int(x) % 7 * 700, y: Int(y) % 7 * 700 })
  var labels = List.filled_by(atoms.size, index => index)
  for _ in atoms {
    for a, one in atoms {
      for b, other in atoms {
        is_touching = (one.x - other.x).abs() <= 700 and (one.y - other.y).abs() <= 700
        if is_touching { labels[a] = min(labels[a], labels[b]) }
      }
    }
  }

  winner = labels.min_by(label => (-labels.count(other => other == label), label))
  expect in_largest_piece(atoms) == labels.map(label => label == winner)
}
