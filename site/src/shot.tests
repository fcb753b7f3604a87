fn is_at(position: Vector, x: F64, y: F64) -> Bool { (position - Vector { x, y }).length() < 1e-9 }

test "bearings run clockwise from the top, and the shot heads inward" {
  from_top = Shot { bearing: 0, offset: 0, speed: 5 }
  expect is_at(from_top.muzzle(7.0), 0.0, -7.0) and is_at(from_top.velocity(), 0.0, 6.0)

  from_right = Shot { bearing: 90, offset: 0, speed: 10 }
  expect is_at(from_right.muzzle(7.0), 7.0, 0.0) and is_at(from_right.velocity(), -12.0, 0.0)
}

expect is_at(Shot { bearing: 0, offset: 60, speed: 1 }.muzzle(10.0), 6.0, -8.0)

test "the muzzle is on the rim, and clear of every atom" (shot: Shot, x: i16, y: i16) {
  atom = Point { x: Int(x), y: Int(y) }
  radius = chamber_radius([atom])
  expect shot.muzzle(radius).length().is_near(radius, 1e-9)
  expect (shot.muzzle(radius) - atom.vector()).length() > 2.4
}
