// Paints the gun, and the line that it's aimed along.
import browser
import ./paint { Pen, circle, line, outline }
import ./scene { Ball, Scene }
import ./shot { Shot, Strength, strength_of }
import ./sights
import ./vector { Vector }

table color_of(strength: Strength) -> Str {
  :gentle => "#a5f0dc"
  :firm   => "#ffe08a"
  :hard   => "#ff7a59"
}

pub fn barrel(pen: Pen, aim: Shot, radius: F64) {
  muzzle = aim.muzzle(radius)
  color = color_of(strength_of(aim.speed))
  pen.save()
  pen.translate(muzzle.x, muzzle.y)
  pen.rotate(F64(aim.bearing).to_radians())

  pen.begin_path()
  for (x, y) in [
    (-0.58, 0.3), (-0.66, -0.5), (-0.3, -1.0), (0.3, -1.0), (0.66, -0.5), (0.58, 0.3),
  ] {
    pen.line_to(x, y)
  }

  pen.fill_style = "#1b2c4b"
  pen.fill()
  pen.line_join = :round
  outline(pen, color, 0.09)
  pen.restore()
}

// The dots are further apart for a faster shot, like flashes of a strobe.
pub fn line_of_fire(pen: Pen, aim: Shot, scene: Scene) {
  muzzle = aim.muzzle(scene.radius)
  end = sights.first_touch(aim, scene)
  color = color_of(strength_of(aim.speed))

  line(pen, muzzle, end)
  pen.set_line_dash([0.001, 0.14 + 0.06 * F64(aim.speed)])
  outline(pen, color, 0.1)
  pen.set_line_dash([0.0; 0])
  circle(pen, end, 0.4)
  outline(pen, color, 0.04)
  paint.atom(pen, Ball { position: muzzle, look: :fired })
}

// The slingshot's band, with the speed that it's been pulled to.
pub fn band(pen: Pen, target: Vector, hand: Vector, aim: Shot) {
  color = color_of(strength_of(aim.speed))
  line(pen, target, hand)
  outline(pen, color, 0.07)
  circle(pen, target, 0.12)
  pen.fill_style = color
  pen.fill()
  circle(pen, hand, 0.48)
  pen.fill()
  label(pen, "{aim.speed}", hand, 0.56, "#070c18")
}

// Shows a new player which way to pull.
pub fn cue(pen: Pen, target: Vector) {
  outward = target / target.length()
  tip = target + outward * 1.9
  line(pen, target + outward * 0.6, tip)
  for barb in [150.0, -150.0] {
    end = tip + outward.turned(barb) * 0.35
    pen.move_to(tip.x, tip.y)
    pen.line_to(end.x, end.y)
  }

  outline(pen, "white", 0.07)
  label(pen, "Press the gap,", tip + Vector { x: -0.05, y: -1.2 }, 0.34, "white")
  label(pen, "and pull back", tip + Vector { x: -0.05, y: -0.72 }, 0.34, "white")
}

fn label(pen: Pen, text: Str, center: Vector, height: F64, color: Str) {
  // Some browsers won't set a font that's under a pixel high, so this scales a larger one down.
  pen.save()
  pen.translate(center.x, center.y)
  pen.scale(height / 28.0, height / 28.0)
  pen.font = "bold 28px system-ui, sans-serif"
  pen.text_align = :center
  pen.fill_style = color
  pen.fill_text(text, 0, 10)
  pen.restore()
}
