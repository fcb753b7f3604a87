// The keyboard's shortcuts. They leave the arrows and the space bar to the sliders and the buttons.
import widgets/shortcuts { Command }
import ./coach
import ./game
import ./hand
import ./lens
import ./projector
import ./workshop

pub type Action =
  | fire
  | faster
  | slower
  | clockwise
  | counterclockwise
  | slide_ahead
  | slide_back
  | skip
  | undo
  | redo
  | replay
  | hint
  | look_ahead
  | look_back
  | rearrange

pub const commands = [
  Command { id: Action.faster, label: "Faster", keys: "w" },
  Command { id: Action.slower, label: "Slower", keys: "s" },
  Command { id: Action.clockwise, label: "Turn the gun clockwise", keys: "d" },
  Command { id: Action.counterclockwise, label: "Turn it counterclockwise", keys: "a" },
  Command { id: Action.slide_ahead, label: "Slide it clockwise, off center", keys: "e" },
  Command { id: Action.slide_back, label: "Slide it the other way", keys: "q" },
  Command { id: Action.fire, label: "Fire", keys: "f" },
  Command { id: Action.skip, label: "Cancel a pull, or skip ahead", keys: "escape" },
  Command { id: Action.undo, label: "Undo", keys: "z" },
  Command { id: Action.redo, label: "Redo", keys: "y" },
  Command { id: Action.replay, label: "Replay slowly, or pause", keys: "r" },
  Command { id: Action.hint, label: "Hint", keys: "h" },
  Command { id: Action.look_ahead, label: "Look at the next flaw or atom", keys: "n" },
  Command { id: Action.look_back, label: "Look at the one before", keys: "p" },
  Command { id: Action.rearrange, label: "Fill or remove it, in the workshop", keys: "x" },
]

var listener = shortcuts.Listener()

pub fn press(event: KeyEvent) {
  if event.in_text_field { return }

  action = @listener.press(event, commands) else return

  // The workshop has no gun.
  if workshop.is_open
      and action is not (:undo | :redo | :look_ahead | :look_back | :rearrange | :skip) {
    return
  }

  // Any shortcut ends a pull, so that letting go afterward doesn't fire a surprise.
  hand.cancel()
  workshop.forget_refusal()
  match action {
    :fire => if not event.repeat { game.fire() }
    :faster => game.set_aim(game.aim.nudged(speed: 1))
    :slower => game.set_aim(game.aim.nudged(speed: -1))
    :clockwise => game.set_aim(game.aim.nudged(bearing: 3))
    :counterclockwise => game.set_aim(game.aim.nudged(bearing: -3))
    :slide_ahead => game.set_aim(game.aim.nudged(offset: 1))
    :slide_back => game.set_aim(game.aim.nudged(offset: -1))
    :undo => game.take_back()
    :redo => game.bring_back()
    :replay => projector.toggle_replay()
    :hint => coach.ask()
    :look_ahead => lens.next()
    :look_back => lens.previous()
    :rearrange => if not event.repeat { lens.edit_picked() }
    :skip => {
      projector.stop()
      lens.end_tour()
      lens.forget_tap()
    }
  }
}
