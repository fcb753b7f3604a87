// The sentences that belong to no one puzzle. Each stays until it's dismissed.
import ./arrival
import ./challenge { Refusal }
import ./saves { Loss }

pub view Notices() {
  <div class="notices">
    <div role="status">
      if arrival.is_checking {
        <p class="alert">"Checking that the link's puzzle can be solved…"</p>
      }
    </div>
    if arrival.refusal is some(refusal) {
      <Notice on.dismiss={arrival.dismiss()}>
        "That link wasn't opened, because {reason_for(refusal)}. Nothing has changed."
      </Notice>
    }
    for loss in Loss.all.filter(it => saves.has_lost(it)) {
      <Notice on.dismiss={saves.dismiss(loss)}>{sentence_for(loss)}</Notice>
    }
  </div>
}

table reason_for(refusal: Refusal) -> Str {
  :unreadable     => "it's cut short or can't be read"
  :over_a_limit   => "its title, its goal, its par or its number of shots breaks a limit"
  :over_par       => "its maker took more shots than its par"
  :starts_damaged => "its crystal is damaged"
  :starts_solved  => "its puzzle starts out solved"
  :not_solved     => "its shots don't solve its puzzle"
}

table sentence_for(loss: Loss) -> Str {
  :nine           => "The nine puzzles' save couldn't be read, so it has been set aside. Any missing stars were in it."
  :bookmark       => "The note of which puzzle you had open was damaged, so it has been dropped."
  :draft          => "Your draft's save was damaged, so it has been dropped."
  :solution       => "Your draft's saved solution was damaged, so it has been dropped. Solve it again to share it."
  :shared_puzzle  => "A shared puzzle's save was damaged, so it has been dropped. Its link will bring it back."
  :shared_changes => "Your changes to the shared puzzles couldn't be saved on this device."
}

view Notice(children: view(), on.dismiss) {
  <div class="alert warning notice">
    <p role="alert">children()</p>
    <button class="small" on.click={on.dismiss()}>"Dismiss"</button>
  </div>
}
