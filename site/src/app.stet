// A game in which the player mends a tiny crystal by firing single atoms at it.
import site
import widgets/dialog
import widgets/tabs
import widgets/toasts
import ./audit
import ./books { Books }
import ./brief { Brief }
import ./catalog { Catalog }
import ./chamber { Chamber }
import ./controls { Controls }
import ./game
import ./help { Help }
import ./keys
import ./notices { Notices }
import ./place { Place }
import ./pointer
import ./puzzles { Puzzle }
import ./replay { Replay }
import ./saves
import ./sharing { Sharing }
import ./verdict { MakersShots, Stars }
import ./workbench { Workbench, WorkshopButtons }
import ./workshop

// As Wasm, a shot is worked out about five times as fast, with the same result.
const config = site.Config { wasm: ["site/src/impact"] }

view Page() {
  <pointer.Frame class="lab dark" on.keydown={keys.press(event)}>
    <header>
      <h1>"One Atom at a Time"</h1>
      <PuzzleTabs/>
      <nav aria-label="Making and sharing"><WorkshopButtons/><Catalog/></nav>
      <Help/>
    </header>
    <main>
      <Notices/>
      <tabs.Panel id="puzzles" class="bench">
        <Brief/>
        <div class="stage"><Chamber/></div>
        if not workshop.is_open {
          <section class="desk" aria-label="The gun"><Controls/><Books/><MakersShots/></section>
          <Replay/>
        } else if saves.bench.draft is some(draft) {
          <section class="desk" aria-label="The draft">
            <Workbench draft={draft}/>
            <Sharing draft={draft}/>
          </section>
        }
      </tabs.Panel>
    </main>
    <dialog.ConfirmDialog/>
    <toasts.ToastList/>
  </pointer.Frame>
}

view PuzzleTabs() {
  <tabs.Tabs
    id="puzzles"
    aria-label="Puzzles"
    items={Puzzle.all.map(puzzle => Place.numbered(puzzle))}
    selected={game.place}
    on.select={game.open(value)}
  >
    view label(place) {
      :numbered(puzzle) = place else return

      <span>{puzzle.number()}</span>
      <span class="sr-only">" {puzzle.title} "</span>
      <Stars place={place}/>
    }
  </tabs.Tabs>
}
