// Paints a scene on the canvas. The pen is scaled so that one unit is an atom's width.
import browser
import math { tau }
import ./scene { Ball, Bond, Look, Scene }
import ./vector { Vector }

const max_pixels = 2000
const ball_radius = 0.43
const hole_color = "#ff5fa8"

pub type Pen = CanvasRenderingContext2D

// The canvas has one pixel for each of the screen's, which keeps it both sharp and quick.
pub fn fit_to_screen(canvas: HTMLCanvasElement) {
  pixels = F64(canvas.client_width) * window.device_pixel_ratio
  canvas.width = pixels.round().to_int_clamped(1, max_pixels)
  canvas.height = canvas.width
}

pub fn chamber(pen: Pen, scene: Scene) {
  canvas_size = F64(pen.canvas.width)
  pen.reset_transform()
  pen.clear_rect(0, 0, canvas_size, canvas_size)
  scale = canvas_size / (2.0 * scene.half_width())
  pen.translate(canvas_size / 2.0, canvas_size / 2.0)
  pen.scale(scale, scale)
  pen.line_cap = :round

  backdrop(pen, scene.radius)
  for ball in scene.balls {
    if ball.look == :on_seam { glow(pen, ball.position, 1.15, "255 176 46", 0.34) }
  }

  pen.global_composite_operation = :lighter
  for ball in scene.balls { warmth(pen, ball) }
  pen.global_composite_operation = :source_over

  for bond in scene.bonds { stick(pen, scene.balls[bond.from], scene.balls[bond.to]) }
  for position in scene.holes { hole(pen, position) }
  for ball in scene.balls { atom(pen, ball) }
}

fn backdrop(pen: Pen, radius: F64) {
  floor = pen.create_radial_gradient(0, 0, 0, 0, 0, radius)
  floor.add_color_stop(0, "#12233f")
  floor.add_color_stop(1, "#0a1223")
  circle(pen, Vector {}, radius)
  pen.fill_style = floor
  pen.fill()
  outline(pen, "#2c4166", 0.05)

  for degrees in 0..360 by 5 {
    outward = Vector { y: -1.0 }.turned(F64(degrees))
    length = if degrees % 30 == 0 { 0.32 } else { 0.14 }
    line(pen, outward * radius, outward * (radius - length))
    outline(pen, "#2c4166", 0.035)
  }
}

// Lights up the rim, for a puzzle that's solved.
pub fn halo(pen: Pen, radius: F64) {
  circle(pen, Vector {}, radius)
  for width in [0.7, 0.45, 0.25] { outline(pen, "rgb(165 240 220 / 0.07)", width) }
  outline(pen, "#a5f0dc", 0.06)
}

// Picks out one place, and the neighbors that it was judged by.
pub fn spotlight(pen: Pen, center: Vector, neighbors: [Vector]) {
  for neighbor in neighbors {
    way = (neighbor - center) / (neighbor - center).length()
    line(pen, center + way * ball_radius, neighbor - way * ball_radius)
    outline(pen, "white", 0.1)
    circle(pen, neighbor, ball_radius)
    outline(pen, "rgb(255 255 255 / 0.7)", 0.04)
  }

  circle(pen, center, ball_radius)
  outline(pen, "white", 0.07)
}

fn warmth(pen: Pen, ball: Ball) {
  if ball.heat > 0.05 {
    glow(pen, ball.position, 1.2, "255 70 40", 0.55 * ball.heat * ball.opacity)
  }

  if ball.trail.length() > 0.6 {
    line(pen, ball.position, ball.position + ball.trail)
    outline(pen, "rgb(255 150 110 / {0.3 * ball.opacity})", 0.4)
  }
}

fn stick(pen: Pen, from: Ball, to: Ball) {
  pen.global_alpha = min(from.opacity, to.opacity)
  is_seam = from.look == :on_seam and to.look == :on_seam
  line(pen, from.position, to.position)
  outline(pen, if is_seam { "#ffb02e" } else { "#3f6fa3" }, 0.13)
  pen.global_alpha = 1
}

fn hole(pen: Pen, position: Vector) {
  glow(pen, position, 0.95, "255 95 168", 0.55)
  circle(pen, position, ball_radius - 0.04)
  pen.set_line_dash([0.11, 0.122])
  outline(pen, hole_color, 0.06)
  pen.set_line_dash([0.0; 0])
}

pub fn open_spot(pen: Pen, position: Vector) {
  circle(pen, position, ball_radius - 0.12)
  outline(pen, "#93a7c4", 0.05)
}

// A ball's highlight, its body and its shadow.
table shades(look: Look) -> (Str, Str, Str) {
  :original => ("#bfe6ff", "#4aa3e8", "#1c4f8f")
  :fired    => ("#ffffff", "#a5f0dc", "#3a9a8c")
  :on_seam  => ("#fff0c2", "#ffb02e", "#a85a08")
}

pub fn atom(pen: Pen, ball: Ball) {
  pen.global_alpha = ball.opacity
  sphere(pen, ball.position, shades(ball.look))
  if ball.heat > 0.05 {
    // Blending blue with red would give gray, so the hue turns through violet instead.
    hue = 205.0 + 165.0 * ball.heat
    pen.global_alpha = ball.opacity * min(1.0, 2.5 * ball.heat)
    sphere(pen, ball.position, ("hsl({hue} 100% 92%)", "hsl({hue} 92% 64%)", "hsl({hue} 75% 34%)"))
  }

  pen.global_alpha = 1

  // The slash marks a seam for those who can't tell its color.
  if ball.look == :on_seam {
    slant = Vector { x: 0.13, y: -0.13 }
    line(pen, ball.position - slant, ball.position + slant)
    outline(pen, "#6b3600", 0.06)
  }
}

fn sphere(pen: Pen, center: Vector, colors: (Str, Str, Str)) {
  (light, body, shadow) = colors
  (x, y) = (center.x, center.y)
  shine = pen.create_radial_gradient(x - 0.14, y - 0.16, 0.02, x, y, ball_radius)
  shine.add_color_stop(0, light)
  shine.add_color_stop(0.45, body)
  shine.add_color_stop(1, shadow)
  circle(pen, center, ball_radius)
  pen.fill_style = shine
  pen.fill()
}

// `rgb` is a color's three numbers, as in "255 0 0".
pub fn glow(pen: Pen, center: Vector, radius: F64, rgb: Str, strength: F64) {
  light = pen.create_radial_gradient(center.x, center.y, 0, center.x, center.y, radius)
  light.add_color_stop(0, "rgb({rgb} / {strength})")
  light.add_color_stop(1, "rgb({rgb} / 0)")
  circle(pen, center, radius)
  pen.fill_style = light
  pen.fill()
}

pub fn circle(pen: Pen, center: Vector, radius: F64) {
  pen.begin_path()
  pen.arc(center.x, center.y, radius, 0, tau)
}

pub fn line(pen: Pen, from: Vector, to: Vector) {
  pen.begin_path()
  pen.move_to(from.x, from.y)
  pen.line_to(to.x, to.y)
}

pub fn outline(pen: Pen, color: Str, width: F64) {
  pen.stroke_style = color
  pen.line_width = width
  pen.stroke()
}
