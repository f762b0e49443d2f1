// The second half of a run: carry out what has been committed. src/removal.stet decides each step
// of a removal, and this takes it and records it.
import ./archive { Archive, Pending }
import ./mailbox { Mailbox }
import ./removal { Removal, is_image }
import ./report { Refusal, Report }

// Publishes what's committed, and takes it out of the mailbox. Recovery is just this, done again.
pub fn publish_and_remove(
  locked: Mailbox,
  real_path: Str,
  edit archive: Archive,
  edit report: Report,
) {
  // Nothing leaves the mailbox until the files that hold it have been published.
  claim before take_step(_, _) { Archive.publish returned _ }

  // Each step is one of the saved removal, on its own mailbox, and what's saved next is its result.
  claim before take_step(_, removal) {
    last Archive.pending returned some(saved) and saved == Pending { mailbox: real_path, removal }
  }

  claim before Archive.commit(_, pending) {
    last take_step returned remaining
      and pending == remaining.map(removal => Pending { mailbox: real_path, removal })
  }

  claim if succeeds and old archive.staged.size == 0 { archive.is_idle() }

  archive.publish(item => report.published.push(item))
  while archive.pending() is some(pending) {
    if pending.mailbox != real_path { fail Refusal.other_mailbox_pending(pending.mailbox) }
    remaining = take_step(locked, pending.removal)
    archive.commit(remaining.map(removal => Pending { mailbox: real_path, removal }))
  }
}

// Takes a removal's next step, and returns what's left of it. It's public only so that
// `digest.run` can claim that nothing else calls it.
pub fn take_step(locked: Mailbox, removal: Removal) -> Removal? {
  // The step is decided from what the mailbox holds now, and writes just the removal's image.
  claim before Removal.next_step(deciding, found) {
    deciding == removal and last Mailbox.read returned contents and contents == found
  }

  claim before Mailbox.overwrite(_, bytes) { is_image(removal, bytes) }
  claim before Mailbox.cut_to(_, _, seen_size) {
    last Mailbox.read returned found and found.size == seen_size
  }

  // A step counts as taken only once the mailbox has been changed, and synced.
  claim if succeeds {
    last Removal.next_step returned step and match step {
      :overwrite => Mailbox.overwrite returned _
        and result == Removal { ..removal, stage: :overwritten }
      :restart(next) => Mailbox.sync returned _ and result == next
      :cut_to(_) => result == if Mailbox.cut_to returned true { none } else { removal }
      :conflict => false
    }
  }

  found = locked.read()
  match removal.next_step(found) {
    :overwrite => {
      locked.overwrite(removal.image())
      Removal { ..removal, stage: :overwritten }
    }
    :restart(next) => {
      locked.sync()
      next
    }
    :cut_to(size) => if locked.cut_to(size, seen_size: found.size) { none } else { removal }
    :conflict => fail Refusal.changed_by_another
  }
}
