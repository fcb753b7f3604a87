// The panel that says what the puzzle asks for, and how near the cluster is.
import icons { Icon }
import ./game
import ./puzzles
import ./saves

pub view Brief() {
  <section class="brief">
    match game.place {
      :numbered(puzzle) => {
        <Heading kind="Puzzle {puzzle.number()} · par {puzzle.par}" title={puzzle.title}/>
        <p class="lesson">{puzzles.lesson(puzzle)}</p>
      }
      :shared(puzzle) => if saves.library.find(puzzle) is some(entry) {
        <Heading kind="Shared puzzle · par {puzzle.par}" title={puzzle.title}/>
        <p class="lesson">
          "Its maker solved it in {entry.puzzle.solution.size.with_noun("shot", "shots")}. "
          "Once you've solved it too, you can see how."
        </p>
      }
      :trial(_) => if saves.bench.draft is some(draft) {
        <Heading kind="Trying your draft" title={draft.title}/>
        <p class="lesson">
          "Solve it in {draft.most_shots().with_noun("shot", "shots")} at most, and you can share it. "
          if draft.chosen_par is none {
            "Your shortest run is its par."
          } else {
            "That's the par that you chose."
          }
        </p>
      }
      :workshop => if saves.bench.draft is some(draft) {
        <Heading kind="Workshop" title={draft.title}/>
        <p class="lesson">
          "Take atoms out and put them in, until there's something to mend. Then solve it to share it."
        </p>
        <Goals goal={draft.setup.goal}/>
      }
    }
    if game.place.goal() is some(goal) { <Goals goal={goal}/> }
  </section>
}

view Heading(kind: Str, title: Str) {
  <hgroup>
    <p class="eyebrow">{kind}</p>
    <h2 class="title"><bdi>{title}</bdi></h2>
  </hgroup>
  if game.was_damaged {
    <p class="alert warning" role="alert">
      "This puzzle's saved crystal was damaged, so it has started afresh."
      match game.place {
        :numbered(_) => " Your stars are safe."
        :shared(_) if game.best(game.place) is not none => " Your stars are safe."
        else => ""
      }
    </p>
  }
}

view Goals(goal: Int) {
  (holes, seam_atoms) = (game.found.holes.size, game.found.seam_atoms.size)
  size = game.cluster.atoms.size

  <ul class="goals" aria-label="Goals">
    <Goal swatch="hole" is_met={holes == 0}>
      if holes == 0 { "No holes" } else { "{holes.with_noun("hole", "holes")} to fill" }
    </Goal>
    <Goal swatch="seam" is_met={seam_atoms == 0}>
      if seam_atoms == 0 { "No seams" } else { "{seam_atoms.with_noun("atom", "atoms")} on a seam" }
    </Goal>
    <Goal swatch="original" is_met={size >= goal}>
      if size <= goal { "{size} of {goal} atoms" } else { "{size} atoms, {goal} needed" }
    </Goal>
  </ul>
}

view Goal(swatch: HtmlName, is_met: Bool, children: view()) {
  <li class.met={is_met}>
    <span class="swatch {swatch}"></span>
    <span>children()</span>
    if is_met { <Icon name={icons.check} aria-label="Done"/> }
  </li>
}
