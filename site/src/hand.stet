// Aiming with a mouse or a finger. Press on a target, pull back like a slingshot, and let go.
import ./game
import ./projector
import ./shot { Shot, chamber_radius }
import ./sights
import ./vector { Vector }

// A press this near the rim takes hold of the gun, and slides it around without firing.
const rim_grip = 0.9

pub data Grip {
  pointer: Int,
  target: Vector,
  hand: Vector,
  is_on_rim: Bool,
  aim_before: Shot,

  // A press that ends a film leaves the gun alone, until it turns into a drag.
  is_aiming: Bool,

  // A press is a tap if it ended no film, and has never been pulled.
  is_tap: Bool,
}

// Whether letting go would fire.
pub fn Grip.is_armed(self) -> Bool { not @is_on_rim and sights.is_stretched(@target, @hand) }

pub var grip: Grip? = none

pub fn press(pointer: Int, at: Vector) {
  // A second finger is ignored. If it's the same pointer, its release went unheard, so start
  // afresh.
  if @grip is some(held) and held.pointer != pointer { return }

  ends_film = projector.frame is not none
  projector.stop()
  is_on_rim = at.length() > chamber_radius(game.cluster.atoms) - rim_grip
  @grip = Grip {
    pointer,
    target: at,
    hand: at,
    is_on_rim,
    aim_before: game.aim,
    is_aiming: not ends_film,
    is_tap: not ends_film,
  }

  move(pointer, at)
}

pub fn move(pointer: Int, to: Vector) {
  held = @grip else return
  if held.pointer != pointer { return }

  is_pulled = sights.is_stretched(held.target, to)
  is_aiming = held.is_aiming or is_pulled
  moved = Grip { ..held, hand: to, is_aiming, is_tap: held.is_tap and not is_pulled }
  @grip = moved
  if not is_aiming { return }

  game.set_aim(
    if moved.is_armed() {
      sights.pulled_back(moved.target, to)
    } else {
      sights.straight_in(if moved.is_on_rim { to } else { moved.target }, moved.aim_before.speed)
    }
  )
}

// Returns the place that was pressed, if this ends a tap.
pub fn release(pointer: Int) -> Vector? {
  held = try @grip
  if held.pointer != pointer { return none }

  // A tab that the browser froze may only now find that the cluster has changed.
  if game.refresh() != :unchanged {
    cancel()
    return none
  }

  @grip = none
  if held.is_armed() { game.fire() }
  if held.is_tap { held.target } else { none }
}

pub fn cancel() {
  held = @grip else return
  game.set_aim(held.aim_before)
  @grip = none
}

// A pull is only meant for the cluster that it was aimed at.
task cancel_on_change {
  restart on game.board

  cancel()
}

// A button that's let go in another window may never be reported.
task cancel_on_leaving {
  loop {
    await Window.wait_for(["blur"])
    cancel()
  }
}
