// The state of play, and everything that a player can do to it.
import extra/undo { History }
import ./cluster { Cluster, max_atoms }
import ./draft { Run }
import ./film { Film }
import ./flaws
import ./place { Place }
import ./point { Point }
import ./projector
import ./puzzles
import ./saves
import ./shot { Shot }

pub var place = saves.last_opened()
pub var aim = Shot { bearing: 320, offset: 0, speed: 2 }

// A shot changes this all at once, as it's fired, so nothing can leave one half done.
var run = saved_run()
pub live latest = @run.cluster

var history = History<Run>.new()
var best_before_shot: Int? = none

// The Undo and Redo steps of a puzzle that isn't open, and the run that they start from.
data Shelved { history: History<Run>, run: Run }

var shelf = Map<Place, Shelved>()

// What the next shot would be fired at.
pub live board = (@place, @latest)

// The page doesn't give away how a shot ends until its film has played.
pub live cluster = if projector.premiere is some(film) { film.before } else { @latest }

pub live found = flaws.find(@cluster.atoms)
pub live is_solved = @place.goal() is some(goal) and puzzles.is_solved(@cluster.atoms, goal)
pub live was_damaged = saves.was_damaged(@place)
pub live can_undo = @history.can_undo()
pub live can_redo = @history.can_redo()
pub live can_start_over = @latest.fired > 0
pub live is_full = @cluster.atoms.size >= max_atoms
pub live can_fire = @place != :workshop and projector.premiere is none and not @is_full

pub fn best(asked: Place) -> Int? {
  is_pending = asked == @place and projector.premiere is not none
  if is_pending { @best_before_shot } else { saves.best(asked) }
}

pub fn open(chosen: Place) {
  saves.read_again()
  go_to(saves.nearest(chosen))
  saves.note_opened(@place)
}

// A new draft has nothing to undo, even if its atoms are the old one's.
pub fn open_new_draft() {
  open(:workshop)
  @history.clear()
  @shelf.retain((closed, _) => closed is not :trial(_))
}

fn go_to(chosen: Place) {
  if chosen == @place { return }

  projector.eject()
  if @can_undo or @can_redo { @shelf[@place] = Shelved { history: @history, run: @run } }

  @history = @shelf.swap_remove(chosen)?.history else History<Run>.new()
  @place = chosen
  @run = saved_run()
}

fn saved_run() -> Run {
  saves.run_in(@place) else panic("the open place isn't saved")
}

// A replay hides the line of fire, so aiming ends it.
pub fn set_aim(shot: Shot) {
  if projector.premiere is none { projector.stop() }
  @aim = shot
}

pub fn fire() {
  if refresh() == :new_place or not @can_fire { return }

  film = Film(@latest, @aim)
  @history.record(@run)
  @best_before_shot = best(@place)
  shots = if @place is :trial(_) { @run.shots + [@aim] } else { List<Shot>() }
  @run = Run { cluster: film.after, shots }
  projector.load(film)
  save()
}

// In the workshop, a move is an edit.
pub fn rearrange(atoms: [Point]) {
  @history.record(@run)
  @run = Run { cluster: Cluster.exactly(atoms) }
  save()
}

pub fn take_back() {
  if refresh() == :new_place or not @history.undo(edit @run) { return }

  projector.eject()
  save()
}

// Undo took the film away, so there's none to show or to eject.
pub fn bring_back() {
  if refresh() != :new_place and @history.redo(edit @run) { save() }
}

// This can be undone too, so it needn't ask first.
pub fn start_over() {
  if refresh() == :new_place or not @can_start_over { return }

  start = @place.start() else return
  projector.eject()
  @history.record(@run)
  @run = Run { cluster: start }
  save()
}

// What reading the saves again did to the open puzzle.
pub type Refreshed = unchanged | new_cluster | new_place

// Takes in whatever other tabs have saved, which may replace the open puzzle or its cluster. A move
// that was meant for a puzzle that's gone mustn't land in the one that takes its place.
pub fn refresh() -> Refreshed {
  (place_before, cluster_before) = (@place, @latest)
  saves.read_again()
  if @place != place_before { return :new_place }
  if @latest != cluster_before { :new_cluster } else { :unchanged }
}

// The save has changed, other than by a move here. Wherever that changed the cluster, Undo or Redo
// would now erase its work, and a film would be of a shot that no longer leads there.
pub fn catch_up() {
  go_to(saves.nearest(@place))
  @shelf.retain((closed, shelved) => shelved.run == saves.run_in(closed))

  newest = saved_run()
  if newest == @run { return }

  projector.eject()
  @history.clear()
  @run = newest
}

fn save() { saves.keep(@place, @run) }
