// The workshop's controls, and the buttons that lead there.
import ./challenge { Goal, Par, Title, max_par, max_title_length }
import ./cluster { max_atoms }
import ./controls { UndoButtons }
import ./draft { Draft }
import ./game
import ./saves
import ./workshop

pub view WorkshopButtons() {
  <button aria-disabled={workshop.is_open} on.click={workshop.make()}>"Make a puzzle"</button>
  if saves.bench.draft is not none {
    <button aria-current={workshop.is_open} on.click={game.open(:workshop)}>"Workshop"</button>
  }
}

pub view Workbench(draft: Draft) {
  is_solved = draft.setup.starts_solved()

  <div class="panel">
    <TitleField title={draft.title}/>
    <GoalField goal={draft.setup.goal}/>
    <ParField chosen={draft.chosen_par}/>
    <div class="buttons"><UndoButtons/></div>
    <button class="primary" disabled={is_solved} on.click={workshop.try_it()}>"Try it"</button>
    if is_solved {
      <p class="reason">
        "It's solved already, so there's nothing to try. Make a flaw, or raise the goal."
      </p>
    }
  </div>
}

// The title is taken as it's typed. While that won't do, it's what it was before the typing.
view TitleField(title: Title) {
  var typed: Text? = none
  var before: Title? = none
  live is_refused = @typed is some(text) and Title.of(text) is none

  fn change(text: Str) {
    earlier = @before else title
    (@typed, @before) = (text, earlier)
    workshop.set_title(Title.of(text) else earlier)
  }

  fn finish() {
    @before = none
    if not @is_refused { @typed = none }
  }

  <label>
    "Title"
    <input
      aria-label="Title"
      autocomplete="off"
      aria-invalid={@is_refused}
      value={@typed else Text(title)}
      on.input={change(value)}
      on.change={finish()}
      on.blur={finish()}
    />
    if @is_refused {
      <small class="danger title" role="alert">
        "A title has 1 to {max_title_length} characters, so it's still “{title}”."
      </small>
    }
  </label>
}

// A new goal restarts the try, so it's only taken once it's been typed in full.
view GoalField(goal: Goal) {
  var typed: Text? = none
  live is_refused = @typed is some(text) and goal_in(text) is none

  fn finish() {
    workshop.set_goal(goal_in(@typed else return) else return)
    @typed = none
  }

  <label>
    "Goal, in atoms"
    <input
      aria-label="Goal, in atoms"
      autocomplete="off"
      inputmode="numeric"
      aria-invalid={@is_refused}
      value={@typed else "{goal}"}
      on.input={@typed = value}
      on.change={finish()}
      on.blur={finish()}
    />
    if @is_refused {
      <small class="danger" role="alert">
        "A goal is 1 to {max_atoms} atoms, so it's still {goal}."
      </small>
    }
  </label>
}

fn goal_in(text: Str) -> Goal? { Goal.of(try text.trim().to_int()) }

// The par is only taken once it's been typed in full, so that typing 41 doesn't set 4.
view ParField(chosen: Par?) {
  var typed: Text? = none
  live is_refused = @typed is some(text) and not text.is_blank() and par_in(text) is none

  fn finish() {
    if @is_refused { return }

    workshop.choose_par(par_in(@typed else return))
    @typed = none
  }

  <label>
    "Par"
    <input
      aria-label="Par"
      autocomplete="off"
      inputmode="numeric"
      placeholder="Your shortest run"
      aria-invalid={@is_refused}
      value={@typed else chosen.map(par => "{par}") else ""}
      on.input={@typed = value}
      on.change={finish()}
      on.blur={finish()}
    />
    if @is_refused {
      <small class="danger" role="alert">
        "A par is a whole number from 1 to {max_par}, so it's still "
        if chosen is some(par) { "{par}." } else { "your shortest run." }
      </small>
    }
  </label>
}

fn par_in(text: Str) -> Par? { Par.of(try text.trim().to_int()) }
