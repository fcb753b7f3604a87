import ./bonds
import ./flaws
import ./samples { chipped_hexagon, hexagon }
import ./shot { Bearing }

fn hottest(impact: Impact) -> F64 { impact.frames.map(frame => frame.temperature).max() else 0.0 }

test "a slow atom fills the gap that it's aimed at" {
  atoms = chipped_hexagon()
  expect flaws.find(atoms).holes.size == 1

  resting = play_out(atoms, Shot { bearing: 0, offset: 0, speed: each(1, 2, 3) }).resting
  expect flaws.find(resting).count() == 0
  expect bonds.neighbors(resting, 18) == [0, 1, 3, 4]
}

test "a slow atom sticks on the side that it came from, and breaks no bond" (bearing: Bearing) {
  shot = Shot { bearing, offset: 0, speed: 1 }
  resting = play_out(hexagon(), shot).resting
  expect bonds.neighbors(resting, 19).size >= 2
  expect resting[19].vector().along(shot.heading()) < -1.5
  for index in 0..19 {
    expect bonds.neighbors(resting[..19], index) == bonds.neighbors(hexagon(), index)
  }
}

test "a fast atom heats the cluster far more than a slow one" {
  slow = play_out(hexagon(), Shot { bearing: 20, offset: 5, speed: 1 })
  fast = play_out(hexagon(), Shot { bearing: 20, offset: 5, speed: 8 })
  expect hottest(fast) > 5.0 * hottest(slow)
}

test "a miss leaves every atom where it was" {
  impact = play_out(hexagon(), Shot { bearing: 0, offset: 60, speed: 10 })
  expect impact.resting[..19] == hexagon()
  expect impact.resting[19].vector().length() > 7.0
}

test "every shot ends with the cluster cold" (shot: Shot) {
  last = play_out(chipped_hexagon(), shot).frames.last() else panic("there are no frames")
  expect last.temperature < 0.0001
}

test "the same shot at the same cluster has the same result" (shot: Shot, other: Shot) {
  first = play_out(hexagon(), shot)
  _ = play_out(chipped_hexagon(), other)
  expect play_out(hexagon(), shot) == first
}

test "relaxing brings a stretched bond back to one width" {
  atoms = relax([Point { x: 0, y: 0 }, Point { x: 1200, y: 0 }])
  expect (atoms[1].x - atoms[0].x - 1000).abs() <= 2
}

test "a dead-center shot doesn't balance on one atom" {
  shot = Shot {
    bearing: each(0, 29, 30, 90, 180, 270),
    offset: each(-5, 0, 5),
    speed: each(1, 2, 3),
  }

  expect bonds.neighbors(play_out(hexagon(), shot).resting, 19).size >= 2
}

test "a struck cluster comes to rest long before the steps run out" {
  var bodies = hexagon().map(atom => Body { position: atom.vector() })
  bodies[0].velocity = Vector { y: each(1.0, 4.0, 8.0) }

  // A far-off atom that flies away at a speed of 1 serves as a clock.
  bodies.push(Body { position: Vector { x: 100.0 }, velocity: Vector { x: 1.0 } })
  var swarm = Swarm(bodies)
  cool(edit swarm, hot_time)
  bring_to_rest(edit swarm)
  expect swarm.is_at_rest()
  expect (swarm.bodies[19].position.x - 100.0) / time_step < 4000.0
}
