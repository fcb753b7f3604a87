// The state of play, and everything that a player can do to it.
import storage
import extra/undo { History }
import ./cluster { Cluster, max_atoms }
import ./film { Film }
import ./flaws
import ./progress { Progress }
import ./projector
import ./puzzles { Puzzle }
import ./shot { Shot }

// A tab that the browser froze may have missed another's saves, so each move reads this again
// first.
live saved = storage.slot(
  "one-atom-at-a-time",
  Progress(),
  from_text: Progress.from_saved,
  on.outside_change: catch_up(),
)

pub var puzzle = @saved.value.last_opened
pub var aim = Shot { bearing: 320, offset: 0, speed: 2 }

// A shot changes this all at once, as it's fired, so nothing can leave one half done.
pub var latest = @saved.value.cluster_in(@puzzle)

var history = History<Cluster>.new()
var best_before_shot: Int? = none

// The Undo and Redo steps of a puzzle that isn't open, and the cluster that they start from.
data Shelved { history: History<Cluster>, latest: Cluster }

var shelf = Map<Puzzle, Shelved>()

// What the next shot would be fired at.
pub live board = (@puzzle, @latest)

// The page doesn't give away how a shot ends until its film has played.
pub live cluster = if projector.premiere is some(film) { film.before } else { @latest }

pub live found = flaws.find(@cluster.atoms)
pub live is_solved = @puzzle.is_solved_by(@cluster)
pub live was_damaged = @saved.value.was_damaged(@puzzle)
pub live can_undo = @history.can_undo()
pub live can_redo = @history.can_redo()
pub live can_start_over = @latest.fired > 0
pub live is_full = @cluster.atoms.size >= max_atoms
pub live can_fire = projector.premiere is none and not @is_full

pub fn best(asked: Puzzle) -> Int? {
  is_pending = asked == @puzzle and projector.premiere is not none
  if is_pending { @best_before_shot } else { @saved.value.best(asked) }
}

pub fn open(chosen: Puzzle) {
  @saved.read_again()
  if chosen == @puzzle { return }

  projector.eject()
  if @can_undo or @can_redo {
    @shelf[@puzzle] = Shelved { history: @history, latest: @latest }
  }

  @history = @shelf.swap_remove(chosen)?.history else History<Cluster>.new()
  @puzzle = chosen
  @latest = @saved.value.cluster_in(chosen)
  @saved.change(it => it.last_opened = chosen)
}

// A replay hides the line of fire, so aiming ends it.
pub fn set_aim(shot: Shot) {
  if projector.premiere is none { projector.stop() }
  @aim = shot
}

pub fn fire() {
  @saved.read_again()
  if not @can_fire { return }

  film = Film(@latest, @aim)
  @history.record(@latest)
  @best_before_shot = best(@puzzle)
  @latest = film.after
  projector.load(film)
  save()
}

pub fn take_back() {
  @saved.read_again()
  if not @history.undo(edit @latest) { return }

  projector.eject()
  save()
}

// Undo took the film away, so there's none to show or to eject.
pub fn bring_back() {
  @saved.read_again()
  if @history.redo(edit @latest) { save() }
}

// This can be undone too, so it needn't ask first.
pub fn start_over() {
  @saved.read_again()
  if not @can_start_over { return }

  projector.eject()
  @history.record(@latest)
  @latest = @puzzle.start()
  save()
}

// Reads the save again, and returns true if another tab had changed the open puzzle's cluster.
pub fn was_out_of_date() -> Bool {
  before = @latest
  @saved.read_again()
  @latest != before
}

// Another tab has saved. Wherever it changed the cluster, Undo or Redo would now erase its work,
// and a film would be of a shot that no longer leads there.
fn catch_up() {
  progress = @saved.value
  @shelf.retain((closed, shelved) => shelved.latest == progress.cluster_in(closed))

  newest = progress.cluster_in(@puzzle)
  if newest == @latest { return }

  projector.eject()
  @history.clear()
  @latest = newest
}

fn save() {
  (opened, kept) = (@puzzle, @latest)
  @saved.change(it => it.keep(opened, kept))
}
