import ./puzzles { Puzzle }
import ./samples { miss, push }
import ./tampering { Tampering, tampered }

fn buried(goal: Goal = 37) -> Setup { Setup { atoms: Puzzle.buried.start().atoms, goal } }

fn Draft.play(edit self, shots: [Shot]) {
  cluster = challenge.replay(@setup.atoms, shots) else panic("the chamber is full")
  setup = copy @setup
  @keep(setup, Run { cluster, shots })
}

// Its solution is one push, and the try in progress is one miss.
fn tried_twice() -> Draft {
  var draft = Draft(buried())
  draft.play([push])
  draft.play([miss])
  draft
}

fn read(text: Str) -> Bench { Bench.from_saved(text) else panic("it can't be read") }
fn saved(draft: Draft) -> Text { json.encode(Bench { draft }) }

test "the solution is the first of the shortest runs, of 40 shots at most" {
  var draft = Draft(buried())
  for shots in [[miss][..], List.filled(40, miss) + [push]] { draft.play(shots) }
  expect draft.solution() is none
  draft.play(List.filled(39, miss) + [push])
  expect draft.solution()?.size == 40

  for shots in [[miss, push][..], [push, miss], [miss, miss, push]] { draft.play(shots) }
  expect draft.solution() == [miss, push] and draft.to_share()?.fault() is none
}

test "a solution that's set aside returns, unless another has been found" {
  var draft = tried_twice()
  draft.set_up(buried(goal: 36))
  expect draft.solution() is none and draft.run.cluster.fired == 0
  draft.set_up(buried())
  expect draft.solution() == [push]

  draft.set_up(buried(goal: 36))
  draft.play([miss, push])
  expect draft.solution() == [miss, push]
  draft.set_up(buried())
  expect draft.solution() is none
}

test "a par that the solution is over is kept, with that solution, but gives no link" {
  var draft = Draft(buried())
  draft.play([miss, miss, push])
  expect draft.par() == 3
  draft.choose_par(2)
  expect draft.par() == 2 and draft.to_share() is none
  expect draft.audit() == Findings {} and read(saved(draft)) == Bench { draft }

  for shots in [[miss, push][..], [push]] {
    draft.play(shots)
    puzzle = draft.to_share() else panic("there's no link")
    expect puzzle.par() == 2 and puzzle.solution == shots and puzzle.fault() is none
  }

  draft.choose_par(none)
  expect draft.par() == 1 and draft.to_share()?.par() == 1
}

test "a damaged try or solution doesn't cost the chosen par" {
  var before = tried_twice()
  before.choose_par(3)
  for part in [json.encode(before.run), json.encode([push])] {
    after = read(saved(before).replace(part, "7"))
    expect after.draft != before and after.draft?.chosen_par == 3
  }
}

test "a draft whose par is damaged is dropped, as it is for its goal" {
  var draft = tried_twice()
  draft.choose_par(3)
  for par in ["0", "41", "2.5", `"few"`, "[]"] {
    expect read(saved(draft).replace(`"chosen_par":3`, `"chosen_par":` + par))
      == Bench { has_lost_draft: true }
  }
}

test "a damaged try starts afresh, and costs neither the draft nor its solution" (
  kind: Tampering,
  seed: u64,
) {
  before = tried_twice()
  written = tampered(kind, seed)
  after = read(saved(before).replace(json.encode(before.run.cluster), json.encode(written)))
  if written.is_damaged() or written.fired != 1 {
    expect after
      == Bench { draft: Draft { ..before, run: first_run(buried()), try_was_damaged: true } }
  } else {
    expect json.encode(after.draft?.run.cluster) == json.encode(written)
  }

  expect read(json.encode(after)) == after
}

test "a damaged solution is dropped, and costs neither the draft nor its try" {
  before = tried_twice()
  shots =
    each("[]", "7", json.encode(List.filled(41, push)), json.encode([push]).replace("5", "11"))
  expect read(saved(before).replace(json.encode([push]), shots))
    == Bench { draft: Draft { ..before, found: none, has_lost_solution: true } }
}

test "a draft whose start is damaged is dropped" {
  sound = saved(tried_twice())
  expect read(sound) == Bench { draft: tried_twice() } and read(json.encode(Bench {})) == Bench {}
  for text in [
    "not a save",
    `{"draft":7}`,
    sound.replace(`"x":` + "{buried().atoms[0].x}", `"x":90000`),
    sound.replace(`"goal":37`, `"goal":151`),
    sound.replace("My puzzle", ""),
  ] {
    expect read(text) == Bench { has_lost_draft: true }
  }
}
