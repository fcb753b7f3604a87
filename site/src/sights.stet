// The geometry of aiming.
import ./scene { Scene }
import ./shot { Bearing, Shot, Speed, max_offset, max_speed }
import ./vector { Vector }

// A pull that's shorter than this doesn't count, so moving back to the target calls a shot off.
const slack = 0.7

// Each further stretch of this length adds one to the speed.
const pull_for_a_speed = 0.5

pub fn is_stretched(target: Vector, hand: Vector) -> Bool { (hand - target).length() >= slack }

// The shot that comes from the hand's side, and passes through the target.
pub fn pulled_back(target: Vector, hand: Vector) -> Shot {
  pull = hand - target
  speed = (1.0 + (pull.length() - slack) / pull_for_a_speed).floor().to_int_clamped(1, max_speed)
  centered = Shot { bearing: bearing_of(pull), offset: 0, speed }
  tenths = (target.along(centered.sideways()) * 10.0).round()
  Shot { ..centered, offset: tenths.to_int_clamped(-max_offset, max_offset) }
}

// The shot that passes through the target on its way to the middle.
pub fn straight_in(target: Vector, speed: Speed) -> Shot {
  Shot { bearing: bearing_of(target), offset: 0, speed }
}

fn bearing_of(outward: Vector) -> Bearing {
  outward.x.atan2(-outward.y).to_degrees().round().to_int_clamped(-180, 180).floor_mod(360)
}

// Where the atom would first touch another if nothing bent its path, or else where it would leave.
pub fn first_touch(aim: Shot, scene: Scene) -> Vector {
  (muzzle, heading) = (aim.muzzle(scene.radius), aim.heading())
  var distance = -2.0 * muzzle.along(heading)
  for ball in scene.balls {
    way = ball.position - muzzle
    aside = way.along(aim.sideways())
    if aside.abs() < 1.0 {
      distance = min(distance, way.along(heading) - (1.0 - aside * aside).sqrt())
    }
  }

  muzzle + heading * distance
}
