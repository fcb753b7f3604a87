// The stars, and the bar that announces a solved puzzle.
import icons { Icon }
import ./game
import ./puzzles { Puzzle }

pub view Stars(puzzle: Puzzle) {
  earned = if game.best(puzzle) is some(shots) { puzzles.stars_for(shots, puzzle.par) } else { 0 }

  <span class="stars" role="img" aria-label="{earned} of 3 stars">
    <span class="earned">{"★".repeat(earned)}</span>
    {"★".repeat(3 - earned)}
  </span>
}

pub view Verdict() {
  shots = game.cluster.fired
  best = game.best(game.puzzle) else shots

  <div class="verdict">
    <p>
      <b>"Flawless in {shots.with_noun("shot", "shots")}!"</b>
      if best < shots { " Your best is {best}." } else { " Par is {game.puzzle.par}." }
    </p>
    <Stars puzzle={game.puzzle}/>
    if game.puzzle.next() is some(next) {
      <button class="primary" on.click={game.open(next)}>
        "Next puzzle"<Icon name={icons.arrow_right}/>
      </button>
    }
  </div>
}
