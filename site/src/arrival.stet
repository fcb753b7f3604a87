// Opens the link that's in the address, whether it came with the page or was pasted in later.
import router
import worker
import ./challenge { Challenge, Refusal }
import ./game
import ./link
import ./saves

// Why the latest link was refused.
pub var refusal: Refusal? = none

pub live is_checking = not router.fragment().is_empty()

pub fn dismiss() { @refusal = none }

type Answer = opens(Challenge) | refused(Refusal)

task open_link {
  restart on router.fragment()

  text = router.fragment()
  if text.is_empty() { return }

  dismiss()

  // If the worker can't be loaded, the page does the work itself.
  match await worker.run(() => answer_to(text)) else answer_to(text) {
    :opens(puzzle) => {
      saves.add_shared(puzzle)
      game.open(:shared(puzzle.identity()))
    }
    :refused(why) => @refusal = why
  }

  // A reload mustn't open the link again.
  router.replace(Href.on_this_site(router.url.cut('#').0) else "/")
}

fn answer_to(text: Str) -> Answer {
  :opens(link.open(text) catch why { return :refused(why) })
}
