fn pair(distance: F64) -> Swarm {
  Swarm([Body { position: Vector {} }, Body { position: Vector { x: distance } }])
}

fn distance_after(take swarm: Swarm, steps: Int, friction: F64) -> F64 {
  for _ in 0..steps { swarm.step(friction) }
  (swarm.bodies[1].position - swarm.bodies[0].position).length()
}

test "atoms attract at a distance, repel up close, and ignore each other far off" {
  expect distance_after(pair(1.8), 10, 0.0) < 1.8
  expect distance_after(pair(0.9), 10, 0.0) > 0.9
  expect distance_after(pair(2.3), 10, 0.0) == 2.3
}

test "with friction, a pair settles one width apart" {
  expect distance_after(pair(each(0.95, 1.3, 1.6)), 4000, 1.5).is_near(1.0, 0.001)
}

test "an atom that flies free feels no friction, and isn't heat" {
  var swarm = Swarm([Body { position: Vector {}, velocity: Vector { x: 2.0 } }])
  for _ in 0..200 { swarm.step(1.5) }
  expect swarm.bodies[0].position.x.is_near(2.0, 1e-9)
  expect swarm.temperature() == 0.0 and swarm.top_energy() == 0.0
}

test "without friction, the hardest collision keeps its momentum and its energy" {
  var swarm = Swarm([
    Body { position: Vector { x: -6.0, y: each(0.0, 0.3, 0.7) }, velocity: Vector { x: 12.0 } },
    Body { position: Vector {} },
  ])
  for _ in 0..400 { swarm.step(0.0) }
  expect swarm.bodies[1].velocity.x > 1.0
  expect (swarm.bodies[0].velocity + swarm.bodies[1].velocity).x.is_near(12.0, 1e-9)
  expect swarm.bodies.sum(body => body.energy()).is_near(72.0, 2.0)
}

test "keeping a list of pairs moves atoms exactly as listing them at every step does" {
  var bodies = List.filled_by(16, n => {
    Body { position: Vector { x: F64(n % 4) * 1.1, y: F64(n / 4) * 1.1 } }
  })

  bodies.push(Body { position: Vector { x: -5.0, y: 1.3 }, velocity: Vector { x: 12.0 } })

  var quick = Swarm(bodies), plain = Swarm(bodies)
  for _ in 0..1000 {
    quick.step(0.2)
    plain = Swarm(plain.bodies)
    plain.step(0.2)
  }

  expect quick.bodies == plain.bodies
}

// Takes a step, so that each atom knows which others it feels.
fn is_at_rest(take bodies: List<Body>) -> Bool {
  var swarm = Swarm(bodies)
  swarm.step(1.0 / time_step)
  swarm.is_at_rest()
}

fn settled_pair() -> List<Body> {
  var swarm = pair(1.1)
  for _ in 0..1000 { swarm.settle() }
  swarm.bodies
}

test "a settled pair is at rest, but a stretched one that's standing still isn't" {
  expect is_at_rest(settled_pair())
  expect not is_at_rest(pair(each(1.001, 1.2, 2.1)).bodies)
}

test "a pair that's drifting isn't at rest, though its forces cancel" {
  var swarm = Swarm(settled_pair().map(body => Body { ..body, velocity: Vector { y: 0.001 } }))
  swarm.step(0.0)
  expect not swarm.is_at_rest()
}

test "a free atom is waited for just when it will come within range" {
  (height, speed, will_arrive) = each(
    (0.0, 0.5, true),
    (2.1, 0.5, true),
    (-2.1, 0.5, true),
    (2.3, 0.5, false),
    (-2.3, 0.5, false),
    (0.0, -0.5, false),
  )

  flyer = Body { position: Vector { x: -9.0, y: height }, velocity: Vector { x: speed } }
  expect is_at_rest(settled_pair() + [flyer]) == not will_arrive
}

test "three atoms in a line aren't at rest, however well they're balanced" {
  var swarm = Swarm([0.0, 1.0, 2.0].map(x => Body { position: Vector { x } }))
  for _ in 0..1000 { swarm.settle() }
  expect net_forces(swarm.bodies).all(force => force.length() < 1e-9)
  expect not swarm.is_at_rest()
}
