// Paints the gun, and the line that it's aimed along.
import browser
import ./paint { Pen, circle, line, outline }
import ./scene { Ball, Scene }
import ./shot { Shot, Strength, strength_of }
import ./sights
import ./vector { Vector }

table color_of(strength: Strength) -> Str {
  :gentle => "#a5f0dc"
  :firm   => "#ffe08a"
  :hard   => "#ff7a59"
}

pub fn barrel(pen: Pen, aim: Shot, radius: F64) {
  muzzle = aim.muzzle(radius)
  color = color_of(strength_of(aim.speed))
  pen.save()
  pen.translate(muzzle.x, muzzle.y)
  pen.rotate(F64(aim.bearing).to_radians())

  pen.begin_path()
  for (x, y) in [
    (-0.58, 0.3), (-0.66, -0.5), (-0.3, -1.0), (0.3, -1.0), (0.66, -0.5), (0.58, 0.3),
  ] {
    pen.line_to(x, y)
  }

  pen.fill_style = "#1b2c4b"
  pen.fill()
  pen.line_join = :round
  outline(pen, color, 0.09)
  pen.restore()
}

// The dots are further apart for a faster shot, like flashes of a strobe.
pub fn line_of_fire(pen: Pen, aim: Shot, scene: Scene) {
  muzzle = aim.muzzle(scene.radius)
  end = sights.first_touch(aim, scene)
  color = color_of(strength_of(aim.speed))

  line(pen, muzzle, end)
  pen.set_line_dash([0.001, 0.14 + 0.06 * F64(aim.speed)])
  outline(pen, color, 0.1)
  pen.set_line_dash([0.0; 0])
  circle(pen, end, 0.4)
  outline(pen, color, 0.04)
  paint.atom(pen, Ball { position: muzzle, look: :fired })
}

// The slingshot's band, with the speed that it's been pulled to.
pub fn band(pen: Pen, target: Vector, hand: Vector, aim: Shot) {
  color = color_of(strength_of(aim.speed))
  line(pen, target, hand)
  outline(pen, color, 0.07)
  circle(pen, target, 0.12)
  pen.fill_style = color
  pen.fill()
  circle(pen, hand, 0.48)
  pen.fill()

  // Some browsers won't set a font that's under a pixel high, so this scales a larger one down.
  pen.save()
  pen.translate(hand.x, hand.y)
  pen.scale(0.02, 0.02)
  pen.font = "bold 28px system-ui, sans-serif"
  pen.text_align = :center
  pen.fill_style = "#070c18"
  pen.fill_text("{aim.speed}", 0, 10)
  pen.restore()
}
