// The line under the chamber, which says what to do next.
import ./cluster { max_atoms }
import ./coach
import ./damage { Damage }
import ./game
import ./hand
import ./lens
import ./projector
import ./verdict { Verdict }
import ./workshop

pub live is_celebrating = game.is_solved and projector.frame is none and hand.grip?.is_tap != false

// The sentence about whatever is being looked at.
live remark = if coach.has_last_word { none } else { lens.inspection?.words }

pub view Footer() {
  <div class="footer">
    <div role="status">
      if @is_celebrating { <Verdict/> }
      <span class="sr-only">{coach.message else ""}</span>
      if workshop.is_open { <EditingCaption/> }
    </div>
    if not workshop.is_open { <p class="caption">{caption()}</p> }
  </div>
}

view EditingCaption() {
  <p class="caption" class.refused={workshop.refusal is not none}>
    if workshop.refusal is some(damage) {
      "That edit was refused, because {reason_for(damage)}."
    } else {
      {
        @remark
          else "Click or tap an atom to remove it, or a ring to fill it. Or pick one with N and P, and press X."
      }
    }
  </p>
}

table reason_for(damage: Damage) -> Text {
  :no_atoms    => "a crystal needs at least one atom"
  :too_many    => "the chamber is full, at {max_atoms} atoms"
  :too_far_out => "an atom would be too far from the middle"
  :too_close   => "two atoms would be too close together"
  :in_pieces   => "the crystal would be left in pieces"
}

fn caption() -> Text {
  if projector.premiere is not none { return "Cooling… Click the chamber to skip ahead." }
  if projector.frame is not none {
    return "This is a replay. Click the chamber to go back to aiming."
  }

  if @remark is some(words) { return words }
  if game.is_full { return "The chamber is full, at {max_atoms} atoms." }
  if hand.grip is some(grip) {
    if grip.is_on_rim { return "Slide the gun around the rim." }
    if grip.is_armed() { return "Let go to fire, or move back to call it off." }
    return "Now pull back. The further you pull, the faster it flies."
  }

  if @is_celebrating { return "" }
  coach.message else "Press on your target, pull back like a slingshot, and let go."
}
