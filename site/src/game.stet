// The state of play, and everything that a player can do to it.
import ./flaws
import ./puzzles { Puzzle }

pub var puzzle = Puzzle.one_gap
pub var cluster = @puzzle.start()

pub live found = flaws.find(@cluster.atoms)

pub fn open(chosen: Puzzle) {
  @puzzle = chosen
  @cluster = chosen.start()
}
