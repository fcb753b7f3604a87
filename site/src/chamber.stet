// The canvas: what it shows, and the pointer on it.
import browser
import ./footer { Footer }
import ./game
import ./gun
import ./hand
import ./lens
import ./paint
import ./projector
import ./scene
import ./shot { chamber_radius }
import ./vector { Vector }
import ./workshop

const max_pixels = 2000

// A press that has moved further than this many pixels is a drag, and edits nothing.
const click_slack = 12.0

// The halves of a double click or tap are at most this many milliseconds and pixels apart.
const double_press_time = 500.0
const double_press_slack = 40.0

// When and where in the window a press last ended on something other than the chamber.
data Lift { time: F64, position: Vector }

var last_lift: Lift? = none

live shown = if projector.reel is some(film) and projector.frame is some(frame) {
  film.scene_at(frame)
} else {
  scene.at_rest(game.cluster)
}

live needs_cue = game.place == :numbered(:one_gap)
  and game.cluster.fired == 0
  and projector.frame is none
  and hand.grip is none

fn draw(pen: paint.Pen) {
  paint.chamber(pen, @shown)
  if footer.is_celebrating { paint.halo(pen, @shown.radius) }
  if lens.inspection is some(seen) { paint.spotlight(pen, seen.center, seen.neighbors) }
  if workshop.is_open {
    for spot in workshop.spots[game.found.holes.size..] { paint.open_spot(pen, spot.vector()) }
  } else if projector.reel is some(film) and projector.frame is not none {
    gun.barrel(pen, film.shot, @shown.radius)
  } else {
    gun.barrel(pen, game.aim, @shown.radius)
    gun.line_of_fire(pen, game.aim, @shown)
  }

  if @needs_cue and @shown.holes.first() is some(gap) { gun.cue(pen, gap) }
  if hand.grip is some(grip) and grip.is_armed() { gun.band(pen, grip.target, grip.hand, game.aim) }
}

// This hears the end of every press on the page.
pub fn note_lift(event: PointerEvent) {
  if browser.event_of(event.handle)?.target?.as<HTMLCanvasElement>() is not none { return }
  @last_lift = Lift { time: event.time_stamp, position: in_window(event) }
}

fn in_window(event: PointerEvent) -> Vector { Vector { x: event.client_x, y: event.client_y } }

// The first half was on something that has since got out of the way, such as a dialog.
fn is_rest_of_double_press(event: PointerEvent) -> Bool {
  lift = @last_lift else return false
  event.time_stamp - lift.time <= double_press_time
    and (in_window(event) - lift.position).length() <= double_press_slack
}

fn press(event: PointerEvent) {
  if is_rest_of_double_press(event) { return }

  lens.forget_tap()
  if event.button != 0 { return }

  if workshop.is_open {
    workshop.press(event.id, position_of(event))
  } else {
    hand.press(event.id, position_of(event))
  }
}

// A finger can't hover, so it asks about an atom by tapping.
fn release(event: PointerEvent) {
  slack = click_slack * 2.0 * @half_width_at_rest / event.width
  workshop.release(event.id, position_of(event), slack)
  if hand.release(event.id) is some(place) and event.touch { lens.tap(place) }
}

fn follow(event: PointerEvent) {
  position = position_of(event)
  lens.point_at(if event.touch { none } else { position })
  hand.move(event.id, position)
}

// A film may have another scale, but a press ends it. So the pointer is always measured against the
// cooled cluster's picture.
live half_width_at_rest = scene.half_width_for(chamber_radius(game.latest.atoms))

// An event gives pixels on the screen, and the canvas may be shown at any size.
fn position_of(event: PointerEvent) -> Vector {
  from_middle = Vector { x: event.x - event.width / 2.0, y: event.y - event.height / 2.0 }
  from_middle * (2.0 * @half_width_at_rest / event.width)
}

pub view Chamber() {
  var pen: paint.Pen? = none

  // The canvas has one pixel for each of the screen's, which keeps it both sharp and quick.
  fn attach(canvas: HTMLCanvasElement) {
    @pen = canvas.get_context("2d")
    ResizeObserver(_ => {
      pixels = F64(canvas.client_width) * window.device_pixel_ratio
      canvas.width = pixels.round().to_int_clamped(1, max_pixels)
      canvas.height = canvas.width
      if @pen is some(pen) { draw(pen) }
    }).observe(canvas)

    // A second finger may land anywhere.
    document.on_pointerdown(event => if not event.is_primary { workshop.call_off_press() })
  }

  task repaint {
    restart on @pen,
      @shown,
      workshop.spots,
      workshop.is_open,
      @needs_cue,
      game.aim,
      hand.grip,
      footer.is_celebrating,
      lens.inspection

    if @pen is some(pen) { draw(pen) }
  }

  <canvas
    class.editing={workshop.is_open}
    role="img"
    aria-label="A cluster of {game.cluster.atoms.size.with_noun("atom", "atoms")}"
    on.pointerdown={press(event)}
    on.pointermove={follow(event)}
    on.pointerleave={lens.point_at(none)}
    on.pointerup={release(event)}
    on.pointercancel={hand.cancel()}
    on.mount={attach(element)}
  ></canvas>
  <Footer remark={lens.inspection?.words}/>
}
