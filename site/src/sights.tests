import ./point { Point }
import ./scene { Ball }

const two_atoms = Scene {
  radius: 10.0,
  balls: [
    Ball { position: Vector { y: 3.0 }, look: :original },
    Ball { position: Vector {}, look: :original },
  ],
  bonds: [],
}

fn touch(bearing: Int, offset: Int) -> Point {
  Point.nearest(first_touch(Shot { bearing, offset, speed: 1 }, two_atoms))
}

test "the line of fire stops one width from the nearest atom in its way" {
  expect touch(0, 0) == Point { x: 0, y: -1000 }
  expect touch(0, 6) == Point { x: 600, y: -800 }
  expect touch(180, 0) == Point { x: 0, y: 4000 }
}

test "a line that misses ends on the far rim" { expect touch(0, 60) == Point { x: 6000, y: 8000 } }

test "a pull gives the shot its direction, its line and its speed" {
  target = Vector { x: 1.0, y: -2.0 }
  expect pulled_back(target, Vector { x: 1.0, y: -3.0 })
    == Shot { bearing: 0, offset: 10, speed: 1 }
  expect pulled_back(target, Vector { x: 4.0, y: -2.0 })
    == Shot { bearing: 90, offset: -20, speed: 5 }
  expect pulled_back(target, Vector { x: -40.0, y: -2.0 })
    == Shot { bearing: 270, offset: 20, speed: 10 }
}

test "a pulled shot's line passes through its target" (x: i8, y: i8, degrees: u16) {
  target = Vector { x: F64(x), y: F64(y) } / 32.0
  aim = pulled_back(target, target + Vector { x: 2.0 }.turned(F64(degrees)))
  expect (target - aim.muzzle(8.0)).along(aim.sideways()).abs() <= 0.051
}
