// How the gun is set. It rides on the rim of a round chamber, which has the cluster in its middle.
import json { Json }
import ./point { Point }
import ./vector { Vector }

pub const max_offset = 60
pub const max_speed = 10

// Where the shot comes from, in degrees clockwise from the top.
pub type Bearing = Int where 0 <= it < 360

// How far the shot's line passes from the middle, in tenths of an atom's width. It's positive on
// the clockwise side.
pub type Offset = Int where -max_offset <= it <= max_offset

pub type Speed = Int where 1 <= it <= max_speed

pub data Shot { bearing: Bearing, offset: Offset, speed: Speed }
pub Shot is Json

// The bearing goes on around the rim, and the others stop at their limits.
pub fn Shot.nudged(self, bearing: Int = 0, offset: Int = 0, speed: Int = 0) -> Shot {
  Shot {
    bearing: (@bearing + bearing).floor_mod(360),
    offset: (@offset + offset).clamp(-max_offset, max_offset),
    speed: (@speed + speed).clamp(1, max_speed),
  }
}

pub fn Shot.offset_in_widths(self) -> Text { (F64(@offset) / 10.0).to_fixed(1) }

pub type Strength = gentle | firm | hard

pub table strength_of(speed: Speed) -> Strength {
  1..=3 => :gentle
  4..=6 => :firm
  else  => :hard
}

// The chamber is always wider than the largest offset, and leaves the gun out of any atom's range.
pub fn chamber_radius(atoms: [Point]) -> F64 {
  extent = atoms.map(atom => atom.vector().length()).max() else 0.0
  max(7.0, (extent + 2.5).ceil())
}

pub fn Shot.heading(self) -> Vector { Vector { y: 1.0 }.turned(F64(@bearing)) }
pub fn Shot.sideways(self) -> Vector { Vector { x: 1.0 }.turned(F64(@bearing)) }
pub fn Shot.velocity(self) -> Vector { @heading() * (1.2 * F64(@speed)) }

// Where the shot's line enters a chamber of this radius.
pub fn Shot.muzzle(self, radius: F64) -> Vector {
  offset = F64(@offset) / 10.0
  @sideways() * offset - @heading() * (radius * radius - offset * offset).sqrt()
}
