// The cluster between shots, with the books that account for every atom.
import json { Json }
import page { Window }
import ./bonds
import ./impact { Frame }
import ./point { Point, middle_of }
import ./shot { Shot }

// Shots get slow to work out beyond this, and the atoms get too small to aim at.
pub const max_atoms = 150

pub type Cluster {
  // These are in the order that they arrived, so the ones that were there at the start come first.
  pub readonly atoms: List<Point>,
  pub readonly originals_left: Int,
  pub readonly starting_size: Int,

  pub readonly fired: Int = 0,
  pub readonly stuck: Int = 0,
  pub readonly never_stuck: Int = 0,
  pub readonly knocked_out: Int = 0,
}
  claim @fired == @stuck + @never_stuck
  claim @atoms.size == @starting_size + @stuck - @knocked_out
  claim @stuck >= 0 and @never_stuck >= 0 and @knocked_out >= 0
  claim 0 <= @originals_left <= @atoms.size

pub Cluster is Json

pub fn Cluster.new(atoms: [Point]) -> Cluster {
  claim result.atoms.size == atoms.size and result.starting_size == atoms.size
  claim result.fired == 0 and result.knocked_out == 0

  Cluster { atoms: centered(atoms), originals_left: atoms.size, starting_size: atoms.size }
}

// A puzzle that a player has made starts with its atoms just where they were, centered or not.
pub fn Cluster.exactly(atoms: [Point]) -> Cluster {
  claim result.atoms == atoms and result.originals_left == atoms.size
  claim result.fired == 0 and result.added() == 0 and result.lost() == 0

  Cluster { atoms, originals_left: atoms.size, starting_size: atoms.size }
}

// How much the cluster has grown. It's negative if more atoms were knocked out than stuck.
pub fn Cluster.added(self) -> Int { @atoms.size - @starting_size }

pub fn Cluster.lost(self) -> Int { @never_stuck + @knocked_out }

pub proof fn the_books_balance(cluster: Cluster) {
  claim cluster.fired == cluster.added() + cluster.lost()
  claim cluster.lost() >= 0
}

// What one shot did. `stayed` has an entry for each atom in the frames, and `middle` is where the
// cluster had drifted to by the last of them.
pub data Outcome { frames: List<Frame>, stayed: List<Bool>, middle: Point }

pub fn Outcome.did_stick(self) -> Bool { @stayed.last() == true }

pub fn Outcome.knocked_out(self) -> Int {
  @stayed[..@stayed.size - 1].count(is_staying => not is_staying)
}

// Where the atoms that stay are in one frame.
pub fn Outcome.staying_at(self, frame: Int) -> List<Point> {
  those_that_stay(@frames[frame].positions.map(Point.nearest), @stayed)
}

pub fn Cluster.fire(edit self, shot: Shot) -> Outcome {
  // Nothing but the cluster and the shot can decide what happens.
  claim never uses Clock
  claim never uses Random
  claim never uses Window

  claim @fired == old @fired + 1 and @starting_size == old @starting_size

  // The books follow the atoms themselves: each one either stays or is counted as lost.
  claim result.stayed.size == old @atoms.size + 1
  claim @atoms.size == result.stayed.count(is_staying => is_staying)
  claim @stuck == old @stuck + (if result.did_stick() { 1 } else { 0 })
  claim @knocked_out == old @knocked_out + result.knocked_out()

  // The atoms that stay are the largest piece that the shot left.
  spec resting = impact.play_out(old @atoms, shot).resting
  claim every index in 0..resting.size {
    result.stayed[index] == bonds.largest_piece(resting).has(index)
  }

  // They keep their order and the places where they came to rest, all shifted by the same amount.
  claim every index in 0..resting.size {
    if result.stayed[index] {
      @atoms.get(staying_before(result.stayed, index)) is some(atom)
        and is_shifted(atom, resting[index], result.middle)
    }
  }

  claim @originals_left == staying_before(result.stayed, old @originals_left)

  played = impact.play_out(@atoms, shot)
  stayed = bonds.in_largest_piece(played.resting)
  kept = those_that_stay(played.resting, stayed)
  outcome = Outcome { frames: played.frames, stayed, middle: middle_of(kept) }

  @atoms = centered(kept)
  @originals_left = stayed[..@originals_left].count(is_staying => is_staying)
  @fired += 1
  @knocked_out += outcome.knocked_out()
  if outcome.did_stick() { @stuck += 1 } else { @never_stuck += 1 }
  outcome
}

spec fn staying_before(stayed: [Bool], index: Int) -> Int {
  require 0 <= index <= stayed.size

  stayed[..index].count(is_staying => is_staying)
}

spec fn is_shifted(now: Point, was: Point, shift: Point) -> Bool {
  now.x == was.x - shift.x and now.y == was.y - shift.y
}

pub fn Cluster.after(self, shot: Shot) -> Cluster {
  var next = copy self
  _ = next.fire(shot)
  next
}

fn those_that_stay(atoms: [Point], stayed: [Bool]) -> List<Point> {
  require stayed.size == atoms.size
  claim result.size == stayed.count(is_staying => is_staying)
  claim every index in 0..atoms.size {
    if stayed[index] { result.get(staying_before(stayed, index)) == atoms[index] }
  }

  var kept = List<Point>()
  for index, is_staying in stayed {
    if is_staying { kept.push(atoms[index]) }
  }

  kept
}

fn centered(atoms: [Point]) -> List<Point> {
  middle = middle_of(atoms)
  atoms.map(atom => atom.minus(middle))
}
