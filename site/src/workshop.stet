// Everything that a maker can do to the draft.
import widgets/dialog
import ./challenge { Goal, Par, Title }
import ./damage { Damage }
import ./draft { Draft, Setup }
import ./editing
import ./game
import ./point { Point }
import ./saves

pub live is_open = game.place == :workshop
pub live spots = if @is_open { editing.open_spots(game.latest.atoms) } else { List<Point>() }

// Why the latest edit was refused.
pub var refusal: Damage? = none

pub fn forget_refusal() { @refusal = none }

task forget_refusal_on_old_cluster {
  restart on game.board

  @refusal = none
}

pub action make() {
  skip if running

  // This is what the player was looking at, whatever another tab does while they're being asked.
  setup = Setup { atoms: game.latest.atoms, goal: game.place.goal() else return }
  saves.read_again()
  if saves.bench.draft is some(draft) {
    is_sure = await dialog.confirm(
      "Replace your draft?",
      detail: "There's only one, so “{draft.title}” and any solution to it will be forgotten.",
      accept: "Replace it",
      is_destructive: true,
    )

    if not is_sure { return }
  }

  saves.replace_draft(Draft(setup))
  game.open_new_draft()
}

// Removes the atom that's there, or fills the open spot. Returns false if nothing changed.
pub fn edit_at(click: Point) -> ignorable Bool {
  // A tab that the browser froze may have been showing other atoms.
  if not @is_open or game.refresh() != :unchanged { return false }

  @refusal = none
  change = editing.change_at(click, game.latest.atoms, @spots) else return false
  atoms = editing.apply(game.latest.atoms, change) catch damage {
    @refusal = damage
    return false
  }

  game.rearrange(atoms)
  true
}

pub fn set_title(title: Title) { saves.change_draft(draft => draft.title = title) }

pub fn set_goal(goal: Goal) {
  saves.change_draft(draft => draft.set_up(Setup { ..draft.setup, goal }))
}

pub fn choose_par(par: Par?) { saves.change_draft(draft => draft.choose_par(par)) }

pub fn try_it() { game.open(:trial(saves.bench.draft?.setup else return)) }
