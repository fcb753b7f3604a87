// The line under the chamber, which says what to do next.
import ./cluster { max_atoms }
import ./coach
import ./game
import ./hand
import ./projector
import ./verdict { Verdict }

pub live is_celebrating = game.is_solved and projector.frame is none and hand.grip is none

// `remark` is about whatever is being looked at.
pub view Footer(remark: Str?) {
  <div class="footer">
    <div role="status">
      if @is_celebrating { <Verdict/> }
      <span class="sr-only">{coach.message else ""}</span>
    </div>
    if game.is_full or not @is_celebrating { <p class="caption">{caption(remark)}</p> }
  </div>
}

fn caption(remark: Str?) -> Text {
  if projector.premiere is not none { return "Cooling… Click the chamber to skip ahead." }
  if projector.frame is not none {
    return "This is a replay. Click the chamber to go back to aiming."
  }

  if game.is_full { return "The chamber is full, at {max_atoms} atoms." }
  if hand.grip is some(grip) {
    if grip.is_on_rim { return "Slide the gun around the rim." }
    if grip.is_armed() { return "Let go to fire, or move back to call it off." }
    return "Now pull back. The further you pull, the faster it flies."
  }

  coach.message else remark else "Press on your target, pull back like a slingshot, and let go."
}
