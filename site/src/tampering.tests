// Saved clusters that a hand has tampered with, and a plain model of which ones are damaged. The
// model measures real distances, and shares no code with the game's check.
import json { Json }
import random
import ./point { Point }
import ./samples { block }

pub data Written {
  atoms: List<Point>,
  originals_left: Int,
  starting_size: Int,
  fired: Int,
  stuck: Int,
  never_stuck: Int,
  knocked_out: Int,
}

pub Written is Json

// These books balance, and say that one shot has missed.
pub fn written(take atoms: List<Point>) -> Written {
  size = atoms.size
  Written {
    atoms,
    originals_left: size,
    starting_size: size,
    fired: 1,
    stuck: 0,
    never_stuck: 1,
    knocked_out: 0,
  }
}

fn distance(a: Point, b: Point) -> F64 {
  (across, down) = (F64(a.x) - F64(b.x), F64(a.y) - F64(b.y))
  (across * across + down * down).sqrt()
}

fn is_one_piece(atoms: [Point]) -> Bool {
  var reached: List<Point> = [atoms[0]]
  loop {
    next = atoms.filter(atom => reached.any(other => distance(atom, other) < 1250.0))
    if next.size == reached.size { return next.size == atoms.size }
    reached = next
  }
}

pub fn Written.is_damaged(self) -> Bool {
  is_balanced = @fired == @stuck + @never_stuck
    and @atoms.size == @starting_size + @stuck - @knocked_out
    and [@stuck, @never_stuck, @knocked_out, @originals_left].all(count => count >= 0)
    and @originals_left <= @atoms.size

  not is_balanced
    or [@fired, @stuck, @never_stuck, @knocked_out].any(count => count > 1_000_000_000)
    or @atoms.is_empty()
    or @atoms.size > 150
    or @atoms.any(atom => @atoms.count(other => distance(atom, other) < 800.0) > 1)
    or @atoms.any(atom => distance(atom, Point { x: 0, y: 0 }) > 150_000.0)
    or not is_one_piece(@atoms)
}

// Most of these can fall on either side of a limit.
pub type Tampering = nothing | nudge | fling | shift | recount | drop | resize | inflate

pub fn tampered(kind: Tampering, seed: u64) -> Written {
  var rng = random.new(seed)
  var atoms = block(2 + rng.below(8), across: 1 + rng.below(4))
  index = rng.below(atoms.size)
  match kind {
    :nothing | :recount | :inflate => {}
    :nudge => atoms[index] = atoms[index].plus(Point { x: rng.below(701) - 350, y: 0 })
    :fling => atoms[index].y = [-1, 1][rng.below(2)] * Int(10).pow(3 + rng.below(16))
    :shift => {
      way = Point { x: 88_000 + rng.below(4000), y: -122_000 + rng.below(4000) }
      atoms = atoms.map(atom => atom.plus(way))
    }
    :drop => _ = atoms.remove(index)
    :resize => atoms = block([0, 1, 150, 151][rng.below(4)])
  }

  var cluster = written(atoms)
  if kind == :inflate {
    // The books still balance.
    count = [1000, 1_000_000_000, 1_000_000_001, Int.max_value() - 200][rng.below(4)]
    return match rng.below(3) {
      0 => Written { ..cluster, fired: count, never_stuck: count }
      1 => Written { ..cluster, fired: count, stuck: count, never_stuck: 0, knocked_out: count }
      else => Written {
        ..cluster,
        starting_size: cluster.starting_size + count,
        knocked_out: count,
      }
    }
  }

  if kind != :recount { return cluster }

  step = [-2, -1, 1][rng.below(3)]
  match rng.below(8) {
    0 => cluster.originals_left += step
    1 => cluster.starting_size += step
    2 => cluster.fired += step
    3 => cluster.stuck += step
    4 => cluster.knocked_out += step
    5 => cluster.never_stuck += step
    6 => cluster = Written { ..cluster, fired: 1 + step, never_stuck: 1 + step }
    else => cluster = Written {
      ..cluster,
      starting_size: cluster.starting_size + step,
      knocked_out: step,
    }
  }

  cluster
}

// A save in which both puzzles have three stars, and "Buried" has a crystal of five atoms.
pub fn save_with(one_gap: Str, last_opened: Str = "one_gap") -> Text {
  clusters = `{"one_gap":` + one_gap + `,"buried":` + json.encode(written(block(5))) + "}"
  `{"last_opened":"`
    + last_opened
    + `","clusters":`
    + clusters
    + `,"fewest_shots":{"one_gap":1,"buried":2}}`
}
