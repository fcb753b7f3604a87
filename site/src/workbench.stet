// The workshop's controls, and the buttons that lead there.
import ./challenge { Goal, Par, Title, max_par, max_title_length }
import ./cluster { max_atoms }
import ./controls { UndoButtons }
import ./draft { Draft }
import ./game
import ./saves
import ./workshop

pub view WorkshopButtons() {
  <button aria-disabled={workshop.is_open} on.click={workshop.make()}>"Make a puzzle"</button>
  if saves.bench.draft is not none {
    <button aria-current={workshop.is_open} on.click={game.open(:workshop)}>"Workshop"</button>
  }
}

pub view Workbench(draft: Draft) {
  is_solved = draft.setup.starts_solved()

  <div class="panel">
    <TitleField title={draft.title}/>
    <NumberField
      label="Goal, in atoms"
      number={draft.setup.goal}
      checked={it => Goal.of(it)}
      on.enter={workshop.set_goal(value)}
    >
      "A goal is 1 to {max_atoms} atoms, so it's still {draft.setup.goal}."
    </NumberField>
    <NumberField
      label="Par"
      number={draft.chosen_par}
      checked={it => Par.of(it)}
      when_blank="Your shortest run"
      on.enter={workshop.choose_par(value)}
      on.clear={workshop.choose_par(none)}
    >
      "A par is a whole number from 1 to {max_par}, so it's still "
      if draft.chosen_par is some(par) { "{par}." } else { "your shortest run." }
    </NumberField>
    <div class="buttons"><UndoButtons/></div>
    <button class="primary" disabled={is_solved} on.click={workshop.try_it()}>"Try it"</button>
    if is_solved {
      <p class="reason">
        "It's solved already, so there's nothing to try. Make a flaw, or raise the goal."
      </p>
    }
  </div>
}

// The title is taken as it's typed. While that won't do, it's what it was before the typing.
view TitleField(title: Title) {
  var typed: Text? = none
  var before: Title? = none
  live is_refused = @typed is some(text) and Title.of(text) is none

  fn change(text: Str) {
    earlier = @before else title
    (@typed, @before) = (text, earlier)
    workshop.set_title(Title.of(text) else earlier)
  }

  fn finish() {
    @before = none
    if not @is_refused { @typed = none }
  }

  <label>
    "Title"
    <input
      aria-label="Title"
      autocomplete="off"
      aria-invalid={@is_refused}
      value={@typed else Text(title)}
      on.input={change(value)}
      on.change={finish()}
      on.blur={finish()}
    />
    if @is_refused {
      <small class="danger title" role="alert">
        "A title has 1 to {max_title_length} characters, so it's still “{title}”."
      </small>
    }
  </label>
}

// A number is only taken once it's been typed in full, since a new goal restarts the try, and
// typing a par of 41 mustn't set 4. The field may be blank only if `when_blank` says what that
// stands for. Its children are the sentence that refuses anything else.
view NumberField<T: Copy + Equal + Owned>(
  label: Str,
  number: Int?,
  checked: fn(Int) -> T?,
  when_blank: Str? = none,
  children: view(),
  on.enter: T,
  on.clear,
) {
  var typed: Text? = none
  live entered = if @typed?.trim().to_int() is some(whole) { checked(whole) } else { none }
  live is_cleared = when_blank is not none and @typed?.is_blank() == true
  live is_refused = @typed is not none and @entered is none and not @is_cleared

  fn finish() {
    if @typed is none or @is_refused { return }

    if @entered is some(taken) { on.enter(taken) } else { on.clear() }
    @typed = none
  }

  <label>
    {label}
    <input
      aria-label={label}
      autocomplete="off"
      inputmode="numeric"
      placeholder={when_blank}
      aria-invalid={@is_refused}
      value={@typed else number.map(it => "{it}") else ""}
      on.input={@typed = value}
      on.change={finish()}
      on.blur={finish()}
    />
    if @is_refused { <small class="danger" role="alert">children()</small> }
  </label>
}
