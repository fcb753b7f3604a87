// A maker's shots, in the words of the gun's sliders.
import ./shot { Shot }

pub view Shots(shots: List<Shot>) {
  <ol class="shots" aria-label="The maker's shots" tabindex="0">
    for index, shot in shots key index {
      <li>"{shot.bearing}°, {shot.offset_in_widths()} off center, speed {shot.speed}"</li>
    }
  </ol>
}
