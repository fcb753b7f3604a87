// Plays out one shot, from the muzzle until the cluster has come to rest.
//
// The whole shot is worked out before any of it is shown, in steps of a fixed length. So neither
// the clock nor the screen's frame rate can change how it ends. Links hold shots, so a change here
// or in physics.stet mustn't leave any atom in another place.
import ./physics { Body, Swarm, time_step }
import ./point { Point }
import ./shot { Shot, chamber_radius }
import ./vector { Vector }

// The cluster keeps most of its heat for this long after it's hit, and is then cooled harder.
const hot_time = 5.0
const hot_friction = 0.2
const friction_rise = 0.3
const cold_friction = 1.5

// No movement can be seen once no atom has more energy than this.
const visible_energy = 0.00005

// An atom with this much energy is rolling, and not just ringing.
const rolling_energy = 0.01

// Cooling and coming to rest usually take about 3,000 steps together.
const max_cooling_steps = 20_000

// A cluster that isn't at rest after this many steps goes on in strides. A long thin crystal can
// need 30,000 of those to straighten, and many more could take a second.
const steps_before_strides = 20_000
const max_strides = 40_000

// A nudge moves an atom this many widths. One that ends up ten times as far off has toppled.
const nudge = 0.004
const toppled = 10.0 * nudge
const max_nudges = 4

// Without this sideways speed, a dead-center shot would balance on one atom like a pencil on its
// tip.
const wobble = 0.03

const steps_in_a_busy_frame = 8

// A picture of every atom at one moment. The one that was fired comes last.
pub data Frame { positions: List<Vector>, energies: List<F64>, temperature: F64 }

// `resting` has where each atom ended up, including any that flew away.
pub data Impact { frames: List<Frame>, resting: List<Point> }

export fn play_out(atoms: [Point], shot: Shot) -> Impact {
  // No atom appears or vanishes along the way.
  claim result.resting.size == atoms.size + 1

  radius = chamber_radius(atoms)
  var bodies = atoms.map(atom => Body { position: atom.vector() })
  bodies.push(Body { position: shot.muzzle(radius), velocity: shot.velocity() })

  var frames = List<Frame>()
  has_arrived = fly(edit bodies, radius, edit frames)
  bodies[atoms.size].velocity += shot.sideways() * wobble
  var swarm = Swarm(bodies)
  if has_arrived {
    cool(edit swarm, hot_time, film: moving => frames.push(snapshot(moving)))
    bring_to_rest(edit swarm, film: moving => frames.push(snapshot(moving)))
    frames.push(snapshot(swarm))
  }

  Impact { frames, resting: swarm.bodies.map(body => Point.nearest(body.position)) }
}

// Lets atoms that were placed by hand find their own distances, with no heat to shake them.
export fn relax(atoms: [Point]) -> List<Point> {
  var swarm = Swarm(atoms.map(atom => Body { position: atom.vector() }))
  for _ in 0..1000 { swarm.step(4.0) }
  cool(edit swarm, 0.0)
  swarm.bodies.map(body => Point.nearest(body.position))
}

// Brings the atoms all the way to rest after one was put in or taken out by hand. The friction
// starts so thick that even an atom that was squeezed in makes no heat.
export fn quench(atoms: [Point]) -> List<Point> {
  claim result.size == atoms.size

  var swarm = Swarm(atoms.map(atom => Body { position: atom.vector() }))
  for friction in [100.0, 40.0, 15.0, 4.0] {
    for _ in 0..400 { swarm.step(friction) }
  }

  bring_to_rest(edit swarm)
  topple_if_balanced(edit swarm)
  swarm.bodies.map(body => Point.nearest(body.position))
}

// With no heat, an even shape such as a ring can balance where the least touch would topple it. One
// that comes back from a nudge is left just as it was.
fn topple_if_balanced(edit swarm: Swarm) {
  claim swarm.bodies.size == old swarm.bodies.size

  for _ in 0..max_nudges {
    var nudged = Swarm(List.filled_by(swarm.bodies.size, index => Body {
      position: swarm.bodies[index].position + nudge_for(index),
    }))

    bring_to_rest(edit nudged)
    if not has_toppled(swarm.bodies, nudged.bodies) { return }
    swarm = nudged
  }
}

// Nudges that were as even as the shape could leave it balanced, and random ones wouldn't repeat.
// Turns of 137° scatter them around the circle, and squaring varies the turn from atom to atom.
fn nudge_for(index: Int) -> Vector { Vector { x: nudge }.turned(F64(index * index * 137)) }

fn has_toppled(before: [Body], after: [Body]) -> Bool {
  for index, body in before {
    if (after[index].position - body.position).length() > toppled { return true }
  }

  false
}

// Carries the last body in a straight line until it feels another, or else returns false once it
// has left the chamber. The others are left alone, so a miss changes nothing.
fn fly(edit bodies: [Body], radius: F64, edit frames: List<Frame>) -> Bool {
  last = bodies.size - 1
  var step = 0
  while bodies[last].position.length() < radius + 1.0 {
    if step % steps_in_a_busy_frame == 0 { frames.push(frame_of(bodies, 0.0)) }

    position = bodies[last].position + bodies[last].velocity * time_step
    bodies[last].position = position
    if bodies[..last].any(body => (body.position - position).length() < physics.range) {
      return true
    }

    step += 1
  }

  false
}

// Applies friction until no movement can be seen. `film` is given each moment that's worth a frame.
fn cool(edit swarm: Swarm, hot_for: F64, film: fn(Swarm) = no_film) {
  claim swarm.bodies.size == old swarm.bodies.size

  var next_frame = 0
  for step in 0..max_cooling_steps {
    cooling_time = F64(step) * time_step - hot_for
    swarm.step((hot_friction + friction_rise * cooling_time).clamp(hot_friction, cold_friction))
    if step < next_frame { continue }

    energy = swarm.top_energy()
    if energy >= visible_energy { film(swarm) } else if cooling_time > 1.0 { break }

    next_frame = step + steps_in_a_frame(energy)
  }
}

// A cluster that looks still may yet give way. If it does, friction takes over again, and the film
// goes on.
fn bring_to_rest(edit swarm: Swarm, film: fn(Swarm) = no_film) {
  claim swarm.bodies.size == old swarm.bodies.size
  claim swarm.is_at_rest() or Swarm.step.calls.size >= 60_000

  var next_frame = 0, is_rolling = false
  for step in 0..steps_before_strides + max_strides {
    // Rest is otherwise only tested once a frame. Shots used to end at this step, and a link may
    // hold one that was at rest by then, so that one mustn't take a stride.
    if step == steps_before_strides and swarm.is_at_rest() { return }

    if is_rolling {
      swarm.step(cold_friction)
    } else {
      swarm.settle(is_stride: step >= steps_before_strides)
    }

    if step < next_frame { continue }
    if swarm.is_at_rest() { return }

    energy = swarm.top_energy()
    is_rolling = energy >= rolling_energy
    if energy >= visible_energy { film(swarm) }
    next_frame = step + steps_in_a_frame(energy)
  }
}

// The film speeds up as the cluster calms down, so that nobody has to watch it do nothing.
fn steps_in_a_frame(top_energy: F64) -> Int {
  pace = if top_energy > 0.5 {
    1
  } else if top_energy > 0.1 {
    2
  } else if top_energy > 0.01 {
    5
  } else {
    12
  }

  pace * steps_in_a_busy_frame
}

fn no_film(_: Swarm) {}

fn snapshot(swarm: Swarm) -> Frame { frame_of(swarm.bodies, swarm.temperature()) }

fn frame_of(bodies: [Body], temperature: F64) -> Frame {
  Frame {
    positions: bodies.map(body => body.position),
    energies: bodies.map(body => body.energy()),
    temperature,
  }
}
