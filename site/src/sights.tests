import ./point { Point }
import ./scene { Ball }

const two_atoms = Scene {
  radius: 10.0,
  balls: [
    Ball { position: Vector { y: 3.0 }, look: :original },
    Ball { position: Vector {}, look: :original },
  ],
  bonds: [],
}

fn touch(bearing: Int, offset: Int) -> Point {
  Point.nearest(first_touch(Shot { bearing, offset, speed: 1 }, two_atoms))
}

test "the line of fire stops one width from the nearest atom in its way" {
  expect touch(0, 0) == Point { x: 0, y: -1000 }
  expect touch(0, 6) == Point { x: 600, y: -800 }
  expect touch(180, 0) == Point { x: 0, y: 4000 }
}

test "a line that misses ends on the far rim" { expect touch(0, 60) == Point { x: 6000, y: 8000 } }
