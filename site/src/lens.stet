// Which atom or hole is being looked at, whether it was picked by hovering, a tap or the keys.
import ./cluster { Cluster }
import ./editing
import ./game
import ./hand
import ./inspect
import ./point { Point }
import ./projector
import ./vector { Vector }
import ./workshop

// Where a mouse or a pen is hovering.
var hover: Vector? = none

// What a finger has picked. It stays after the finger has gone, wherever a mouse may be.
var tapped: Point? = none

// How far along the tour the keys have gone.
var stop: Int? = none

// The cluster that an edit by the keys has just left. The tour goes on in that one.
var edited: Cluster? = none

// How many picks there have been, by which others can tell whether there's been a new one.
pub var picks = 0

live tour = if workshop.is_open {
  workshop.spots + game.cluster.atoms
} else {
  inspect.tour(game.cluster.atoms, game.found)
}

live spot = if @stop is some(index) {
  @tour.get(index)
} else {
  @tapped else @hover.map(Point.nearest)
}

pub live inspection = if @spot is some(spot) and projector.frame is none and hand.grip is none {
  if workshop.is_open {
    inspect.for_editing(spot, game.cluster.atoms, game.found, workshop.spots)
  } else {
    inspect.at(spot, game.cluster.atoms, game.found)
  }
} else {
  none
}

pub fn point_at(position: Vector?) {
  @hover = position
  if position is not none { @picks += 1 }
  end_tour()
}

pub fn tap(position: Vector) {
  point_at(none)
  @picks += 1
  place = Point.nearest(position)
  if inspect.at(place, game.cluster.atoms, game.found) is not none { @tapped = place }
}

pub fn forget_tap() { @tapped = none }

pub fn next() { go_to((@stop else -1) + 1) }
pub fn previous() { go_to((@stop else 0) - 1) }
pub fn end_tour() { @stop = none }

// Fills or removes what's being looked at. The tour stays there, so the next edit can be near by.
pub fn edit_picked() {
  picked = @spot else return
  if not workshop.edit_at(picked) or @stop is none { return }

  @stop = @tour.find(editing.nearest(picked, @tour) else return)
  @edited = game.cluster
}

// A film has no flaws to look at, so this ends a replay, as aiming does.
fn go_to(index: Int) {
  if projector.premiere is not none { return }

  projector.stop()
  forget_tap()
  @picks += 1
  @stop = index.floor_mod(@tour.size)
}

task end_tour_of_old_cluster {
  restart on game.cluster, game.place

  if @edited.take() != game.cluster { end_tour() }
}

task forget_tap_on_old_cluster {
  restart on game.board

  forget_tap()
}
