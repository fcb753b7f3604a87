// The panel that says what the puzzle asks for, and how near the cluster is.
import icons { Icon }
import ./game
import ./puzzles

pub view Brief() {
  puzzle = game.puzzle
  (holes, seam_atoms) = (game.found.holes.size, game.found.seam_atoms.size)
  size = game.cluster.atoms.size

  <section class="brief">
    <hgroup>
      <p class="eyebrow">"Puzzle {puzzle.number()} · par {puzzle.par}"</p>
      <h2>{puzzle.title}</h2>
    </hgroup>
    if game.was_damaged {
      <p class="alert warning" role="alert">
        "This puzzle's saved crystal was damaged, so it has started afresh. Your stars are safe."
      </p>
    }
    <p class="lesson">{puzzles.lesson(puzzle)}</p>
    <ul class="goals" aria-label="Goals">
      <Goal swatch="hole" is_met={holes == 0}>
        if holes == 0 { "No holes" } else { "{holes.with_noun("hole", "holes")} to fill" }
      </Goal>
      <Goal swatch="seam" is_met={seam_atoms == 0}>
        if seam_atoms == 0 {
          "No seams"
        } else {
          "{seam_atoms.with_noun("atom", "atoms")} on a seam"
        }
      </Goal>
      <Goal swatch="original" is_met={size >= puzzle.goal}>
        if size <= puzzle.goal {
          "{size} of {puzzle.goal} atoms"
        } else {
          "{size} atoms, {puzzle.goal} needed"
        }
      </Goal>
    </ul>
  </section>
}

view Goal(swatch: HtmlName, is_met: Bool, children: view()) {
  <li class.met={is_met}>
    <span class="swatch {swatch}"></span>
    <span>children()</span>
    if is_met { <Icon name={icons.check} aria-label="Done"/> }
  </li>
}
