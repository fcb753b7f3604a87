// The mouse and the fingers on the chamber: which presses count, what's a click, and where each is.
// A pull is passed on to `hand`, a pick to `lens` and an edit to `workshop`.
import browser
import ./game
import ./hand
import ./lens
import ./point { Point }
import ./scene
import ./shot { chamber_radius }
import ./vector { Vector }
import ./workshop

// A press that has moved further than this many pixels is a drag, and edits nothing.
const click_slack = 12.0

// The halves of a double click or tap are at most this many milliseconds and pixels apart.
const double_press_time = 500.0
const double_press_slack = 40.0

// When and where in the window a press last ended on something other than the chamber.
data Lift { time: F64, position: Vector }

var last_lift: Lift? = none

// A press in the workshop, which will edit the draft if it ends as a click.
data Press { pointer: Int, position: Vector }

var held: Press? = none

// This goes around the whole page, since a press outside the chamber can rule out one in it.
pub view Frame(children: view(), ...div) {
  <div ... on.pointerup={note_lift(event)} on.mount={listen_for_second_finger()}>children()</div>
}

fn note_lift(event: PointerEvent) {
  if browser.event_of(event.handle)?.target?.as<HTMLCanvasElement>() is not none { return }
  @last_lift = Lift { time: event.time_stamp, position: in_window(event) }
}

// A touch with two fingers edits nothing, even if the second lands beside the page.
fn listen_for_second_finger() {
  document.on_pointerdown(event => if not event.is_primary { @held = none })
}

task drop_press_on_old_cluster {
  restart on game.board

  @held = none
}

pub fn press(event: PointerEvent) {
  if is_rest_of_double_press(event) { return }

  lens.forget_tap()
  if event.button != 0 { return }

  if workshop.is_open {
    @held = Press { pointer: event.id, position: position_of(event) }
  } else {
    hand.press(event.id, position_of(event))
  }
}

pub fn move(event: PointerEvent) {
  position = position_of(event)
  lens.point_at(if event.touch { none } else { position })
  hand.move(event.id, position)
}

pub fn release(event: PointerEvent) {
  if @held.take() is some(pressed) and is_click(pressed, event) {
    workshop.edit_at(Point.nearest(pressed.position))
  }

  // A finger can't hover, so it asks about an atom by tapping.
  if hand.release(event.id) is some(place) and event.touch { lens.tap(place) }
}

// The first half was on something that has since got out of the way, such as a dialog.
fn is_rest_of_double_press(event: PointerEvent) -> Bool {
  lift = @last_lift else return false
  event.time_stamp - lift.time <= double_press_time
    and (in_window(event) - lift.position).length() <= double_press_slack
}

fn is_click(pressed: Press, ending: PointerEvent) -> Bool {
  moved = (position_of(ending) - pressed.position).length()
  ending.id == pressed.pointer and moved <= in_widths(click_slack, ending)
}

fn in_window(event: PointerEvent) -> Vector { Vector { x: event.client_x, y: event.client_y } }

fn position_of(event: PointerEvent) -> Vector {
  from_middle = Vector { x: event.x - event.width / 2.0, y: event.y - event.height / 2.0 }
  from_middle * in_widths(1.0, event)
}

// An event gives pixels on the screen, and the canvas may be shown at any size.
fn in_widths(pixels: F64, event: PointerEvent) -> F64 {
  pixels * 2.0 * @half_width_at_rest / event.width
}

// A film may have another scale, but a press ends it. So the pointer is always measured against the
// cooled cluster's picture.
live half_width_at_rest = scene.half_width_for(chamber_radius(game.latest.atoms))
