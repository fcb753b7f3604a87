import ./point { from_picture }

fn words_at(x: Int, y: Int, atoms: [Point]) -> Text? {
  at(Point { x, y }, atoms, flaws.find(atoms))?.words
}

test "an atom, a hole and empty space are told apart" {
  ring = from_picture(" o o\no   o\n o o")
  expect words_at(100, 900, ring) == "This atom has 2 neighbors, with none out of line."
  expect words_at(1000, 866, ring)?.starts_with("This is a hole, with 6 atoms around it.") == true
  expect words_at(3000, 0, ring) is none
}

test "an atom on a seam names its worst angle" {
  arm = Vector { x: 1.0 }
  atoms =
    [Vector {}, arm, arm.turned(60.0), arm.turned(-85.0), arm.turned(125.0)].map(Point.nearest)
  expect words_at(0, 0, atoms)
    == "This atom has 4 neighbors. Two are 150° apart, which is no multiple of 60°."
}
