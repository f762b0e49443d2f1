// Deals with whatever an interrupted run had committed, before a new run commits anything.
import ./archive { Archive }
import ./mailbox { Mailbox }
import ./publishing { publish_and_remove }
import ./report { Refusal, Report }
import ./rules { Rules }

// Finishes the interrupted run, if there was one. If the mailbox has been edited since, this fails
// unless the user lets it give that run up.
pub fn recover(
  locked: Mailbox,
  real_path: Str,
  rules: Rules,
  edit archive: Archive,
  edit report: Report,
) {
  proved require archive.staged.size == 0
  claim if succeeds { archive.is_idle() }

  was_interrupted = archive.pending() is not none
  publish_and_remove(locked, real_path, edit archive, edit report) catch Refusal(refusal) {
    if not (rules.may_abandon and refusal is :changed_by_another) { fail refusal }
    return abandon(edit archive, edit report)
  }

  report.has_recovered = was_interrupted
}

// The mailbox may have been left half rewritten, so the state can have the only whole copy of the
// posts that were to stay. This is public only so that `digest.run` can claim when it's called.
pub fn abandon(edit archive: Archive, edit report: Report) {
  pending = copy archive.pending() else panic("only a pending removal is refused")
  item = archive.stage(:rescued, pending.removal.kept)
  report.details[item] = "the posts that were to stay in the mailbox"
  archive.commit(none)
  archive.publish(published => report.published.push(published))
}
