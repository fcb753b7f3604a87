import ./bonds
import ./flaws

test "one grain is a perfect crystal, however it's turned" {
  atoms = grown_together([Grain { x: 0.0, y: 0.0, degrees: each(0.0, 17.0, 45.0) }], 2.1)
  expect atoms.size == 19
  expect flaws.find(atoms).count() == 0
}

test "two grains make one piece, with a seam" {
  grains = [Grain { x: -1.5, y: 1.9, degrees: 38.0 }, Grain { x: 1.5, y: -1.9, degrees: 8.0 }]
  atoms = grown_together(grains, 3.6)
  expect bonds.in_largest_piece(atoms).all(is_in => is_in)
  expect flaws.find(atoms).seam_atoms.size == 10
}
