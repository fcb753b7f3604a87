// The canvas, and what it shows.
import browser
import ./footer { Footer }
import ./game
import ./gun
import ./hand
import ./lens
import ./paint
import ./pointer
import ./projector
import ./scene
import ./workshop

live shown = if projector.reel is some(film) and projector.frame is some(frame) {
  film.scene_at(frame)
} else {
  scene.at_rest(game.cluster)
}

live needs_cue = game.place == :numbered(:one_gap)
  and game.cluster.fired == 0
  and projector.frame is none
  and hand.grip is none

fn draw(pen: paint.Pen) {
  paint.chamber(pen, @shown)
  if footer.is_celebrating { paint.halo(pen, @shown.radius) }
  if lens.inspection is some(seen) { paint.spotlight(pen, seen.center, seen.neighbors) }
  if workshop.is_open {
    for spot in workshop.spots[game.found.holes.size..] { paint.open_spot(pen, spot.vector()) }
  } else if projector.reel is some(film) and projector.frame is not none {
    gun.barrel(pen, film.shot, @shown.radius)
  } else {
    gun.barrel(pen, game.aim, @shown.radius)
    gun.line_of_fire(pen, game.aim, @shown)
  }

  if @needs_cue and @shown.holes.first() is some(gap) { gun.cue(pen, gap) }
  if hand.grip is some(grip) and grip.is_armed() { gun.band(pen, grip.target, grip.hand, game.aim) }
}

pub view Chamber() {
  var pen: paint.Pen? = none

  fn attach(canvas: HTMLCanvasElement) {
    @pen = canvas.get_context("2d")
    ResizeObserver(_ => {
      paint.fit_to_screen(canvas)
      if @pen is some(pen) { draw(pen) }
    }).observe(canvas)
  }

  task repaint {
    restart on @pen,
      @shown,
      workshop.spots,
      workshop.is_open,
      @needs_cue,
      game.aim,
      hand.grip,
      footer.is_celebrating,
      lens.inspection

    if @pen is some(pen) { draw(pen) }
  }

  <canvas
    class.editing={workshop.is_open}
    role="img"
    aria-label="A cluster of {game.cluster.atoms.size.with_noun("atom", "atoms")}"
    on.pointerdown={pointer.press(event)}
    on.pointermove={pointer.move(event)}
    on.pointerleave={lens.point_at(none)}
    on.pointerup={pointer.release(event)}
    on.pointercancel={hand.cancel()}
    on.mount={attach(element)}
  ></canvas>
  <Footer/>
}
