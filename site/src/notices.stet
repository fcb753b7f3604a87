// The sentences that belong to no one puzzle. Each stays until it's dismissed.
import ./arrival
import ./challenge { Refusal }
import ./saves

pub view Notices() {
  <div class="notices">
    <div role="status">
      if arrival.is_checking {
        <p class="alert">"Checking that the link's puzzle can be solved…"</p>
      }
    </div>
    if arrival.refusal is some(refusal) {
      <Notice on.dismiss={arrival.dismiss()}>
        "That link wasn't opened, because {reason_for(refusal)}. Nothing has changed."
      </Notice>
    }
    if saves.has_lost_nine {
      <Notice on.dismiss={saves.dismiss_lost_nine()}>
        "The nine puzzles' save couldn't be read, so it has been set aside. Any missing stars were in it."
      </Notice>
    }
    if saves.has_lost_bookmark {
      <Notice on.dismiss={saves.dismiss_lost_bookmark()}>
        "The note of which puzzle you had open was damaged, so it has been dropped."
      </Notice>
    }
    if saves.bench.has_lost_draft {
      <Notice on.dismiss={saves.dismiss_lost_draft()}>
        "Your draft's save was damaged, so it has been dropped."
      </Notice>
    }
    if saves.bench.draft?.has_lost_solution == true {
      <Notice on.dismiss={saves.dismiss_lost_solution()}>
        "Your draft's saved solution was damaged, so it has been dropped. Solve it again to share it."
      </Notice>
    }
    if saves.library.has_dropped {
      <Notice on.dismiss={saves.dismiss_lost_shared()}>
        "A shared puzzle's save was damaged, so it has been dropped. Its link will bring it back."
      </Notice>
    }
    if saves.has_unsaved_shared {
      <Notice on.dismiss={saves.dismiss_unsaved_shared()}>
        "Your changes to the shared puzzles couldn't be saved on this device."
      </Notice>
    }
  </div>
}

table reason_for(refusal: Refusal) -> Str {
  :unreadable     => "it's cut short or can't be read"
  :over_a_limit   => "its title, its goal, its par or its number of shots breaks a limit"
  :over_par       => "its maker took more shots than its par"
  :starts_damaged => "its crystal is damaged"
  :starts_solved  => "its puzzle starts out solved"
  :not_solved     => "its shots don't solve its puzzle"
}

view Notice(children: view(), on.dismiss) {
  <div class="alert warning notice">
    <p role="alert">children()</p>
    <button class="small" on.click={on.dismiss()}>"Dismiss"</button>
  </div>
}
