// The record of one shot, from which any moment of it can be shown.
import ./cluster { Cluster, Outcome }
import ./flaws
import ./point { Point, middle_of }
import ./scene { Ball, Scene }
import ./shot { Shot, chamber_radius }
import ./vector { Vector }

pub const frames_a_second = 60.0

// An atom's glow and its trail come from this many frames, so that they don't flicker.
const afterglow_frames = 5

// An atom glows fully at this energy. One bond's worth is 1.
const glowing_energy = 0.8

const fading_frames = 15.0

// The view follows a cluster that comes this near the rim.
const rim_clearance = 1.0

// An atom this far outside the rim is still well inside the picture.
const rim_overhang = 0.5

pub type Film {
  pub readonly before: Cluster,
  pub readonly shot: Shot,
  pub readonly after: Cluster,
  pub readonly outcome: Outcome,
}

pub fn Film.new(before: Cluster, shot: Shot) -> Film {
  // The page gets the same cluster that a hint foresaw.
  claim result.before == before and result.after == before.after(shot)

  var after = copy before
  outcome = after.fire(shot)
  Film { before, shot, after, outcome }
}

pub fn Film.last_frame(self) -> Int { @outcome.frames.size - 1 }

// Flaws are only found after cooling, so none is colored here.
pub fn Film.scene_at(self, frame: Int) -> Scene {
  require 0 <= frame <= @last_frame()

  (center, radius) = @view_at(frame)
  var balls = List.filled_by(@outcome.stayed.size, index => @ball_at(frame, index))
  for index, edit ball in balls {
    ball.position -= center
    if not @outcome.stayed[index] {
      time_left = F64(@last_frame() - frame) / fading_frames
      room_left = radius + 1.0 - ball.position.length()
      ball.opacity = min(time_left, room_left).clamp(0.0, 1.0)
    }
  }

  Scene {
    radius,
    balls,
    bonds: scene.bonds_between(balls.map(ball => Point.nearest(ball.position))),
  }
}

// Where the view is centered, and the chamber's radius. It always takes in the atoms that stay.
fn Film.view_at(self, frame: Int) -> (Vector, F64) {
  staying = @outcome.staying_at(frame)
  middle = middle_of(staying).vector()

  // A hit shoves the cluster aside. In the film's second half, the view glides after it.
  glide = ease(2.0 * F64(frame) / F64(max(1, @last_frame())) - 1.0)
  (from, to) = (chamber_radius(@before.atoms), chamber_radius(@after.atoms))
  radius = from + (to - from) * glide

  // A light cluster can outrun the glide, and then drags the view along. The fired atom doesn't,
  // since it starts on the rim.
  targets = if @outcome.did_stick() { staying[..staying.size - 1] } else { staying[..] }
  overrun = farthest(targets, middle * glide) - (radius - rim_clearance)
  share = if overrun > 0.0 { min(1.0, glide + overrun / middle.length()) } else { glide }
  center = middle * share

  // Atoms can fly far apart and still end up together, and only a wider view shows them all.
  (center, max(radius, farthest(staying, center) - rim_overhang))
}

fn farthest(atoms: [Point], center: Vector) -> F64 {
  atoms.map(atom => (atom.vector() - center).length()).max() else 0.0
}

fn Film.ball_at(self, frame: Int, index: Int) -> Ball {
  recent = @outcome.frames[max(0, frame - afterglow_frames)..=frame]
  energy = recent.sum(it => it.energies[index]) / F64(recent.size)
  position = @outcome.frames[frame].positions[index]
  Ball {
    position,
    look: scene.origin_of(@before, index),
    heat: min(1.0, (energy / glowing_energy).sqrt()),
    trail: recent[0].positions[index] - position,
  }
}

fn ease(progress: F64) -> F64 {
  t = progress.clamp(0.0, 1.0)
  t * t * (3.0 - 2.0 * t)
}

// Says what became of the atom, and of the flaws.
pub fn Film.summary(self) -> Text {
  fate = if @outcome.did_stick() { "The atom stuck" } else { "The atom flew off" }
  damage = match @outcome.knocked_out() {
    0 => ""
    1 => ", and 1 was knocked out"
    count => ", and {count} were knocked out"
  }

  (was, now) = (flaws.find(@before.atoms), flaws.find(@after.atoms))
  holes = change("Holes", was.holes.size, now.holes.size)
  seams = change("Seam atoms", was.seam_atoms.size, now.seam_atoms.size)
  "{fate}{damage}.{holes}{seams}"
}

fn change(what: Str, from: Int, to: Int) -> Text {
  if from == to { return "" }
  " {what} {if to < from { "fell" } else { "rose" }} from {from} to {to}."
}
