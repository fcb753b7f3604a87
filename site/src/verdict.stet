// The stars, the bar that announces a solved puzzle, and what solving a shared one reveals.
import icons { Icon }
import ./challenge { max_par }
import ./game
import ./place { Place }
import ./puzzles
import ./saves
import ./shots { Shots }

pub view Stars(place: Place) {
  par = place.par() else return
  earned = if game.best(place) is some(shots) { puzzles.stars_for(shots, par) } else { 0 }

  <span class="stars" role="img" aria-label="{earned} of 3 stars">
    <span class="earned">{"★".repeat(earned)}</span>
    {"★".repeat(3 - earned)}
  </span>
}

pub view Verdict() {
  shots = game.cluster.fired

  <div class="verdict">
    <p><b>"Flawless in {shots.with_noun("shot", "shots")}!"</b>" {comparison(shots)}"</p>
    <Stars place={game.place}/>
    if game.place is :numbered(puzzle) and puzzle.next() is some(next) {
      <button class="primary" on.click={game.open(:numbered(next))}>
        "Next puzzle"<Icon name={icons.arrow_right}/>
      </button>
    }
    if game.place is :trial(_) {
      <button class="primary" on.click={game.open(:workshop)}>
        "Back to the workshop"<Icon name={icons.arrow_right}/>
      </button>
    }
  </div>
}

fn comparison(shots: Int) -> Text {
  if game.place.par() is some(par) {
    if game.best(game.place) is some(fewest) and fewest < shots { return "Your best is {fewest}." }
    return "Par is {par}."
  }

  par = saves.bench.draft?.par() else return "But {max_par} is the most that can be shared."
  "Par is {par}."
}

pub view MakersShots() {
  :shared(puzzle) = game.place else return

  if game.best(game.place) is not none and saves.library.find(puzzle) is some(entry) {
    <div class="panel">
      <h3 class="eyebrow">"The maker's shots"</h3>
      <Shots shots={entry.puzzle.solution}/>
    </div>
  }
}
