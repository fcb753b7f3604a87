// Writes a puzzle as the text after a link's "#", and reads it back.
//
// The text is base64 for URLs. Its bytes are a header, each atom's x, each atom's y, the shots, and
// the title in UTF-8. The header has the form's version, the goal, and how many atoms, shots and
// bytes of title follow, so a link that's cut short can't pass for a whole one. Each coordinate and
// each shot takes three bytes. A link with a chosen par has version 2, and ends in a byte for that.
import codec { base64_url_safe }
import ./challenge { Challenge, Goal, Par, Refusal, Solution, Title, is_fair }
import ./cluster { max_atoms }
import ./point { Point }
import ./shot { Shot, max_offset }

const plain_version = 1
const version_with_par = 2
const header_size = 5

// Adding this makes a coordinate positive.
const origin = 1 << 23

// What a link says, before it's held to any limit.
data Contents { title: Text, goal: Int, atoms: List<Point>, shots: List<Shot>, par: Int? }

pub fn write(puzzle: Challenge) -> Text {
  require puzzle.atoms.size <= max_atoms
  claim result.size <= 1600

  // It reads back with the same title, goal, par and shots, and the very same atoms.
  claim read(result) == puzzle

  codec.base64_with(pack(contents_of(puzzle)), base64_url_safe)
}

// Returns the puzzle that a link opens. It fires the maker's shots, so it can take seconds.
pub fn open(text: Str) -> Challenge {
  claim if succeeds { is_fair(result) and result == read(text) }
  claim if read(text) returns written and is_fair(written) { succeeds }

  puzzle = read(text)
  if puzzle.fault() is some(refusal) { fail refusal }
  puzzle
}

fn read(text: Str) -> Challenge {
  bytes = codec.from_base64_exact(text, base64_url_safe) else fail Refusal.unreadable
  contents = unpack(bytes) else fail Refusal.unreadable
  Challenge {
    title: Title.of(contents.title) else fail Refusal.over_a_limit,
    goal: Goal.of(contents.goal) else fail Refusal.over_a_limit,
    atoms: contents.atoms,
    solution: Solution.of(contents.shots) else fail Refusal.over_a_limit,
    chosen_par: match contents.par {
      some(par) => some(Par.of(par) else fail Refusal.over_a_limit)
      none => none
    },
  }
}

fn contents_of(puzzle: Challenge) -> Contents {
  Challenge { title, goal, atoms, solution, chosen_par } = puzzle
  Contents { title, goal, atoms, shots: solution, par: chosen_par }
}

fn pack(contents: Contents) -> List<u8> {
  claim unpack(result) == contents

  Contents { title, goal, atoms, shots, par } = contents
  version: u8 = if par is none { plain_version } else { version_with_par }
  header: List<u8> = [version, u8(goal), u8(atoms.size), u8(shots.size), u8(title.size)]
  numbers =
    atoms.map(atom => origin + atom.x) + atoms.map(atom => origin + atom.y) + shots.map(number_of)

  ending: List<u8> = if par is some(chosen) { [u8(chosen)] } else { [] }
  header + in_threes(numbers) + title.bytes + ending
}

fn unpack(bytes: [u8]) -> Contents? {
  if bytes.size < header_size { return none }

  has_par = bytes[0] == version_with_par
  if not has_par and bytes[0] != plain_version { return none }

  (atom_count, shot_count) = (Int(bytes[2]), Int(bytes[3]))
  title_at = header_size + 3 * (2 * atom_count + shot_count)
  title_end = title_at + bytes[4]
  if bytes.size != title_end + (if has_par { 1 } else { 0 }) { return none }

  numbers = from_threes(bytes[header_size..title_at])
  atoms = List.filled_by(atom_count, n => Point {
    x: numbers[n] - origin,
    y: numbers[atom_count + n] - origin,
  })

  var shots = List<Shot>()
  for number in numbers[2 * atom_count..] { shots.push(try shot_of(number)) }
  par: Int? = if has_par { Int(bytes[title_end]) } else { none }
  Contents { title: try bytes[title_at..title_end].utf8(), goal: bytes[1], atoms, shots, par }
}

// From the top, this has 9 bits for the bearing, 7 for the offset and 4 for the speed.
fn number_of(shot: Shot) -> Int {
  claim shot_of(result) == shot

  (shot.bearing * 128 + shot.offset + max_offset) * 16 + shot.speed
}

fn shot_of(number: Int) -> Shot? {
  Shot {
    bearing: try shot.Bearing.of(number / 2048),
    offset: try shot.Offset.of(number / 16 % 128 - max_offset),
    speed: try shot.Speed.of(number % 16),
  }
}

fn in_threes(numbers: [Int]) -> List<u8> {
  claim result.size == 3 * numbers.size
  claim every n in 0..numbers.size { number_at(result, 3 * n) == numbers[n] }

  var bytes = List<u8>()
  for number in numbers {
    bytes.extend([u8(number / 65_536), u8(number / 256 % 256), u8(number % 256)])
  }

  bytes
}

fn from_threes(bytes: [u8]) -> List<Int> {
  List.filled_by(bytes.size / 3, n => number_at(bytes, 3 * n))
}

fn number_at(bytes: [u8], at: Int) -> Int {
  Int(bytes[at]) * 65_536 + Int(bytes[at + 1]) * 256 + bytes[at + 2]
}
