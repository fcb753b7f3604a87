// The state of play, and everything that a player can do to it.
import extra/undo { History }
import ./cluster { Cluster }
import ./film { Film }
import ./flaws
import ./projector
import ./puzzles { Puzzle }
import ./shot { Shot }

// Shots get slow to work out beyond this, and the atoms get too small to aim at.
pub const max_atoms = 150

pub var puzzle = Puzzle.one_gap
pub var aim = Shot { bearing: 320, offset: 0, speed: 2 }

// A shot changes this all at once, as it's fired, so nothing can leave one half done.
var latest = @puzzle.start()

var history = History<Cluster>.new()

// The page doesn't give away how a shot ends until its film has played.
pub live cluster = if projector.premiere is some(film) { film.before } else { @latest }

pub live found = flaws.find(@cluster.atoms)
pub live is_solved = @puzzle.is_solved_by(@cluster)
pub live can_undo = @history.can_undo()
pub live can_start_over = @latest.fired > 0
pub live is_full = @cluster.atoms.size >= max_atoms
pub live can_fire = projector.premiere is none and not @is_full

pub fn open(chosen: Puzzle) {
  if chosen == @puzzle { return }

  projector.eject()
  @history.clear()
  @puzzle = chosen
  @latest = chosen.start()
}

pub fn set_aim(shot: Shot) { @aim = shot }

pub fn fire() {
  if not @can_fire { return }

  film = Film(@latest, @aim)
  @history.record(@latest)
  @latest = film.after
  projector.load(film)
}

pub fn take_back() {
  if @history.undo(edit @latest) { projector.eject() }
}

// This can be undone too, so it needn't ask first.
pub fn start_over() {
  if not @can_start_over { return }

  projector.eject()
  @history.record(@latest)
  @latest = @puzzle.start()
}
