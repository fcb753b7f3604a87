// The workshop's panel for the solution, and the link that it allows.
import browser
import icons { Icon }
import router
import widgets/toasts
import ./challenge { Challenge, max_par }
import ./draft { Draft }
import ./link
import ./puzzles { is_solved }
import ./shots { Shots }

var origin = window.origin

pub view Sharing(draft: Draft) {
  live puzzle = draft.to_share()

  <div class="panel sharing">
    <h3 class="eyebrow">"Solve it to share it"</h3>
    if draft.solution() is some(solution) and draft.par() is some(par) {
      <p class="par">
        if draft.chosen_par is none { "Your solution sets" } else { "You've set" }
        " the par at {par}."
      </p>
      <Shots shots={solution}/>
    }
    if @puzzle is some(puzzle) {
      <input aria-label="Link" readonly value={address_of(puzzle)}/>
    } else {
      <p class="reason">{why_no_link(draft)}</p>
    }
    <button disabled={@puzzle is none} on.click={copy_link(@puzzle else return)}>
      <Icon name={icons.link}/>"Copy link"
    </button>
  </div>
}

fn address_of(puzzle: Challenge) -> Text {
  path = router.url.cut('#').0.cut('?').0
  "{@origin}{path}#{link.write(puzzle)}"
}

fn why_no_link(draft: Draft) -> Text {
  (shots, most) = (draft.run.shots.size, draft.most_shots())
  if draft.solution() is some(solution) {
    "Your solution takes {solution.size} shots, which is over par. "
      + "Solve it in {most.with_noun("shot", "shots")}, or raise the par, to get a link."
  } else if shots > max_par and is_solved(draft.run.cluster.atoms, draft.setup.goal) {
    "Your try took {shots} shots, and {most} is the most. Solve it in fewer to get a link."
  } else if draft.found is not none {
    "The atoms or the goal have changed since you solved it. Solve it again, or restore them."
  } else {
    "There's no link until you've tried it and solved it, in {most.with_noun("shot", "shots")} at most."
  }
}

action copy_link(puzzle: Challenge) {
  skip if running

  if await Clipboard.write(address_of(puzzle)) {
    toasts.show("The link is copied.", kind: :success)
  } else {
    toasts.show(
      "This browser wouldn't copy it. Select the link, and copy it yourself.",
      kind: :error,
    )
  }
}
