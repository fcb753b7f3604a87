// Fires a saved draft's shots again, since only that can show that they were damaged. It's too slow
// to do whenever the save is read.
import worker
import ./game
import ./saves

task audit_draft {
  run while game.place is :workshop | :trial(_)
  restart on game.place, saves.outside_changes_to_draft

  draft = saves.bench.draft else return

  // If the worker can't be loaded, the page does the work itself.
  findings = await worker.run(() => draft.audit()) else draft.audit()
  saves.change_draft(it => it.drop_damaged(findings))
}
