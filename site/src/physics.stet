// Atoms in motion. Each has a mass of 1, and a bond has a length of 1 and an energy of 1.
import ./vector { Vector }

pub const time_step = 0.005

// Atoms that are barely moving can take steps this long. At 0.04, some strained ones never rest.
const stride_time = 0.025

// Atoms that are further apart than this don't feel each other.
pub const range = 2.2

// Only an atom that's touching another can pass its heat on, so only those feel friction.
const touching = 1.25

// The push between two atoms stops growing once they're this close. The hardest shot doesn't get
// them so near, but a link can start with atoms packed so tightly that they burst apart, and steps
// of a fixed length would then fling some away at absurd speeds.
const hardest_at = 0.7

// Pairs are listed while they're still this far out of range, so that a list lasts for many steps.
// Any more would take in a crystal's fourth ring of neighbors, which is 2.65 away.
const margin = 0.4

// An atom at rest is slower than this, and the forces on it cancel to within this.
const resting_speed = 0.0001
const resting_force = 0.0001

pub data Body {
  position: Vector,
  velocity: Vector = Vector {},

  // How many others it touches, and how many it feels.
  touches: u32 = 0,
  feels: u32 = 0,
}

pub fn Body.energy(self) -> F64 { @velocity.length_squared() / 2.0 }

pub type Swarm {
  pub readonly bodies: List<Body>,
  pairs: List<(u16, u16)> = [],

  // How much closer any two atoms can get before the pairs have to be listed again.
  slack: F64 = 0.0,
}

pub fn Swarm.new(take bodies: List<Body>) -> Swarm { Swarm { bodies } }

// Moves every atom on by one time step. `friction` is the share of its speed that a touching atom
// loses in a unit of time.
pub fn Swarm.step(edit self, friction: F64, time: F64 = time_step) {
  claim @bodies.size == old @bodies.size

  if @slack <= 0.0 {
    @pairs = nearby_pairs(@bodies)
    @slack = margin
  }

  apply_forces(edit @bodies, @pairs, time)
  var top_speed_squared = 0.0
  for edit body in @bodies {
    if body.touches > 0 { body.velocity *= 1.0 - friction * time }
    body.position += body.velocity * time
    top_speed_squared = max(top_speed_squared, body.velocity.length_squared())
  }

  @slack -= 2.0 * top_speed_squared.sqrt() * time
}

// Takes a step with no friction, but stops the touching atoms dead as soon as they start to slow
// down, which is at the bottom of a swing. That ends a faint ringing far sooner than friction does,
// and doesn't hold back an atom that's starting to roll.
//
// A stride is a longer step, for a swing that's very slow.
pub fn Swarm.settle(edit self, is_stride: Bool = false) {
  claim @bodies.size == old @bodies.size

  before = @temperature()
  @step(0.0, time: if is_stride { stride_time } else { time_step })
  if @temperature() > before { return }

  for edit body in @bodies {
    if body.touches == 0 { continue }

    // A stride overshoots the bottom of a quick swing, and stopping there would build that up.
    if is_stride { body.position -= body.velocity * (stride_time / 2.0) }
    body.velocity = Vector {}
  }
}

// The energy of the liveliest atom, leaving out those that are flying free.
pub fn Swarm.top_energy(self) -> F64 {
  var top = 0.0
  for body in @bodies {
    if body.feels > 0 { top = max(top, body.energy()) }
  }

  top
}

// The average energy of the atoms that touch another.
pub fn Swarm.temperature(self) -> F64 {
  total = @bodies.sum(body => if body.touches > 0 { body.energy() } else { 0.0 })
  total / F64(max(1, @bodies.count(body => body.touches > 0)))
}

// Whether nothing is left to happen. Being slow isn't enough: an atom creeps over the top of a
// ridge before it rolls down the far side, and stands still at the end of each swing.
pub fn Swarm.is_at_rest(self) -> Bool {
  @bodies.all(body => if body.feels > 0 { body.is_still() } else { not @is_in_path_of(body) })
    and not @has_perched_atom()
    and net_forces(@bodies).all(force => force.length() < resting_force)
}

// Whether an atom is perched on just one other, from which it has still to roll off.
fn Swarm.has_perched_atom(self) -> Bool {
  @bodies.any(body => body.touches == 1 and body.feels > 1)
}

fn Body.is_still(self) -> Bool { @velocity.length() < resting_speed }

// Whether an atom that's flying free will come within range of one that isn't.
fn Swarm.is_in_path_of(self, flyer: Body) -> Bool {
  heading = flyer.velocity
  @bodies.any(body => {
    way = body.position - flyer.position
    aside = way.x * heading.y - way.y * heading.x
    body.feels > 0 and way.along(heading) > 0.0 and aside.abs() < range * heading.length()
  })
}

fn net_forces(bodies: [Body]) -> List<Vector> {
  var probes = bodies.map(body => Body { position: body.position })
  apply_forces(edit probes, nearby_pairs(probes), time_step)
  probes.map(probe => probe.velocity / time_step)
}

fn nearby_pairs(bodies: [Body]) -> List<(u16, u16)> {
  var pairs = List<(u16, u16)>()
  for later, body in bodies {
    for earlier in 0..later {
      gap = body.position - bodies[earlier].position
      if gap.length_squared() < (range + margin) * (range + margin) {
        pairs.push((u16(earlier), u16(later)))
      }
    }
  }

  pairs
}

fn apply_forces(edit bodies: [Body], pairs: [(u16, u16)], time: F64) {
  for edit body in bodies {
    body.touches = 0
    body.feels = 0
  }

  for (a, b) in pairs {
    gap = bodies[a].position - bodies[b].position
    distance_squared = gap.length_squared()
    if distance_squared >= range * range { continue }

    is_crushed = distance_squared < hardest_at * hardest_at
    push = if is_crushed { hardest_repulsion } else { repulsion(distance_squared) }
    kick = (push - repulsion_at_range) * time
    is_touching = distance_squared < touching * touching
    bodies[a].feel(gap * kick, is_touching)
    bodies[b].feel(gap * -kick, is_touching)
  }
}

fn Body.feel(edit self, kick: Vector, is_touching: Bool) {
  @velocity += kick

  // Atoms are numbered in 16 bits, so these can't wrap. Guarding them added a tenth to a shot's
  // work.
  @feels +%= 1
  if is_touching { @touches +%= 1 }
}

// The force between two atoms, divided by their distance. It's negative where they attract.
//
// The energy is 1/r¹⁶ - 2/r⁸. That's stiffer than Lennard-Jones's 1/r¹² - 2/r⁶, in which a seam in
// so small a crystal heals at the lightest tap.
fn repulsion(distance_squared: F64) -> F64 {
  inverse = 1.0 / distance_squared
  eighth_power = (inverse * inverse) * (inverse * inverse)
  16.0 * eighth_power * (eighth_power - 1.0) * inverse
}

// Taking this off makes the force fade to nothing at the end of its range.
const repulsion_at_range = repulsion(range * range)

const hardest_repulsion = repulsion(hardest_at * hardest_at)
