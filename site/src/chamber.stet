// The canvas.
import browser
import ./game
import ./gun
import ./paint
import ./projector
import ./scene

live shown = if projector.reel is some(film) and projector.frame is some(frame) {
  film.scene_at(frame)
} else {
  scene.at_rest(game.cluster)
}

fn draw(pen: paint.Pen) {
  paint.chamber(pen, @shown)
  if projector.reel is some(film) and projector.frame is not none {
    gun.barrel(pen, film.shot, @shown.radius)
  } else {
    gun.barrel(pen, game.aim, @shown.radius)
    gun.line_of_fire(pen, game.aim, @shown)
  }
}

pub view Chamber() {
  var pen: paint.Pen? = none

  task repaint {
    restart on @pen, @shown, game.aim

    if @pen is some(pen) { draw(pen) }
  }

  <canvas
    width="1400"
    height="1400"
    role="img"
    aria-label="A cluster of {game.cluster.atoms.size.with_noun("atom", "atoms")}"
    on.mount={@pen = element.get_context("2d")}
  ></canvas>
}
