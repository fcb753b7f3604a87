// The geometry of aiming.
import ./scene { Scene }
import ./shot { Shot }
import ./vector { Vector }

// Where the atom would first touch another if nothing bent its path, or else where it would leave.
pub fn first_touch(aim: Shot, scene: Scene) -> Vector {
  (muzzle, heading) = (aim.muzzle(scene.radius), aim.heading())
  var distance = -2.0 * muzzle.along(heading)
  for ball in scene.balls {
    way = ball.position - muzzle
    aside = way.along(aim.sideways())
    if aside.abs() < 1.0 {
      distance = min(distance, way.along(heading) - (1.0 - aside * aside).sqrt())
    }
  }

  muzzle + heading * distance
}
