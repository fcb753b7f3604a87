// The dialog that lists the shared puzzles.
import widgets/dialog
import ./challenge { Identity }
import ./game
import ./saves
import ./verdict { Stars }

pub view Catalog() {
  var is_open = false

  fn show() {
    saves.read_again()
    @is_open = true
  }

  fn open(puzzle: Identity) {
    @is_open = false
    game.open(:shared(puzzle))
  }

  <button on.click={show()}>"Shared puzzles"</button>
  if @is_open {
    <dialog.Dialog class="catalog" aria-label="Shared puzzles" on.close={@is_open = false}>
      <h2 tabindex="-1" autofocus>"Shared puzzles"</h2>
      if saves.library.entries.is_empty() {
        <p>"There are none yet. Open a link that someone has made, and its puzzle is kept here."</p>
      }
      <ul class="list" tabindex="-1">
        for puzzle in saves.library.entries.map(entry => entry.puzzle.identity()) key puzzle {
          <Row puzzle={puzzle} on.open={open(puzzle)}/>
        }
      </ul>
      <button class="primary" on.click={@is_open = false}>"Back to the lab"</button>
    </dialog.Dialog>
  }
}

view Row(puzzle: Identity, on.open) {
  <li>
    <div>
      <button class="link title" aria-current={game.place == :shared(puzzle)} on.click={on.open()}>
        <bdi>{puzzle.title}</bdi>
      </button>
      <small>"Par {puzzle.par} · goal {puzzle.goal}"</small>
    </div>
    <Stars place={:shared(puzzle)}/>
    <button class="small" aria-label="Remove {puzzle.title}" on.click={ask_to_remove(puzzle)}>
      "Remove"
    </button>
  </li>
}

action ask_to_remove(puzzle: Identity) {
  skip if running

  is_sure = await dialog.confirm(
    "Remove “{puzzle.title}”?",
    detail: "Its crystal and its stars will be forgotten.",
    accept: "Remove it",
    is_destructive: true,
  )

  if is_sure { saves.remove_shared(puzzle) }
}
