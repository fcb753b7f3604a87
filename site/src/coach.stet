// The Hint button, which aims the gun and leaves the firing to the player.
import icons { Icon }
import worker
import ./advice
import ./cluster { Cluster }
import ./game
import ./hand
import ./lens
import ./place { Place }
import ./projector
import ./shot { Shot }

// Two puzzles can have the same cluster, and different goals.
data Question { place: Place, cluster: Cluster }

// The shot is none if the search found nothing.
data Hint { question: Question, shot: Shot? }

var hint: Hint? = none
var asked_about: Question? = none

// How many picks there had been when Hint was last pressed, or last answered.
var spoke_at_pick: Int? = none

live question = Question { place: game.place, cluster: game.cluster }
live is_searching_here = search.running and @asked_about == @question

pub live can_ask = game.can_fire and not game.is_solved

// A hint is only spoken of while it still applies.
pub live message: Str? = if @is_searching_here {
  "Trying shots on a copy of your cluster…"
} else if @hint is some(given) and given.question == @question {
  match given.shot {
    none => "None of the shots that were tried helps. Undo, or shake things up with a hard one."
    some(shot) => if shot == game.aim {
      "The gun is aimed at a shot that helps. Press Fire."
    } else {
      none
    }
  }
} else {
  none
}

// The message is newer than the latest pick, so it's shown in place of the sentence about that.
pub live has_last_word = @message is not none and @spoke_at_pick == lens.picks

pub fn ask() {
  if not @can_ask { return }

  @spoke_at_pick = lens.picks
  if not @is_searching_here { search() }
}

action search() {
  restart if running

  (goal, cluster) = (game.place.goal() else return, game.cluster)
  asked = @question
  @asked_about = asked

  // If the worker can't be loaded, the page does the work itself.
  shot =
    await worker.run(() => advice.best_shot(goal, cluster)) else advice.best_shot(goal, cluster)

  // A tap aims the gun, so the answer waits until that ends or turns into a pull.
  await until hand.grip?.is_tap != true

  // The player may have moved on meanwhile.
  if @question != asked or not game.can_fire or hand.grip is not none { return }
  @hint = Hint { question: asked, shot }
  if shot is some(found) { game.set_aim(found) }

  // A pick or a replay would hide the answer.
  @spoke_at_pick = lens.picks
  projector.stop()
}

pub view HintButton() {
  <button aria-disabled={not @can_ask} aria-busy={search.running} on.click={ask()}>
    <Icon name={icons.lightbulb}/>"Hint"
  </button>
}
