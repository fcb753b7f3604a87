// What the chamber shows at one moment, worked out apart from how it's painted.
import ./bonds
import ./cluster { Cluster }
import ./flaws
import ./point { Point }
import ./shot { chamber_radius }
import ./vector { Vector }

pub type Look = original | fired | on_seam

pub data Ball {
  position: Vector,
  look: Look,

  // These run from 0 to 1.
  heat: F64 = 0.0,
  opacity: F64 = 1.0,

  // The way back to where it was a moment ago.
  trail: Vector = Vector {},
}

// The indexes of two balls that touch.
pub data Bond { from: Int, to: Int }

pub data Scene { radius: F64, balls: List<Ball>, bonds: List<Bond>, holes: List<Vector> = [] }

// The picture is this much wider than the chamber on each side, to make room for the gun.
const border = 1.25

// The distance from the middle of the picture to its edge.
pub fn half_width_for(radius: F64) -> F64 { radius + border }
pub fn Scene.half_width(self) -> F64 { half_width_for(@radius) }

pub fn at_rest(cluster: Cluster) -> Scene {
  found = flaws.find(cluster.atoms)
  balls = List.filled_by(cluster.atoms.size, index => {
    look = if found.seam_atoms.has(index) { Look.on_seam } else { origin_of(cluster, index) }
    Ball { position: cluster.atoms[index].vector(), look }
  })

  Scene {
    radius: chamber_radius(cluster.atoms),
    balls,
    bonds: bonds_between(cluster.atoms),
    holes: found.holes.map(hole => hole.vector()),
  }
}

pub fn origin_of(cluster: Cluster, index: Int) -> Look {
  if index < cluster.originals_left { :original } else { :fired }
}

pub fn bonds_between(atoms: [Point]) -> List<Bond> {
  var found = List<Bond>()
  for from in 0..atoms.size {
    for to in bonds.neighbors(atoms, from) {
      if from < to { found.push(Bond { from, to }) }
    }
  }

  found
}
