// The canvas.
import browser
import ./game
import ./paint
import ./scene

live shown = scene.at_rest(game.cluster)

pub view Chamber() {
  var pen: paint.Pen? = none

  task repaint {
    restart on @pen, @shown

    if @pen is some(pen) { paint.chamber(pen, @shown) }
  }

  <canvas
    width="1400"
    height="1400"
    role="img"
    aria-label="A cluster of {game.cluster.atoms.size.with_noun("atom", "atoms")}"
    on.mount={@pen = element.get_context("2d")}
  ></canvas>
}
