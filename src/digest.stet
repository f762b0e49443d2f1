// One run: finish what an earlier run left undone, publish what's due, and then send it.
import io
import ./archive { Archive, Pending }
import ./mailbox { Mailbox }
import ./mailer { Mailer }
import ./removal { Removal, is_image }
import ./report { Refusal, Report }
import ./rules { Rules }
import ./sending
import ./staging

pub fn run(
  location: mailbox.Location,
  folder: Path,
  rules: Rules,
  wait: Duration,
  edit report: Report,
) {
  // The mailbox is changed only as `next_step` has decided.
  claim before Mailbox.overwrite(_, _) { last Removal.next_step returned :overwrite }
  claim before Mailbox.cut_to(_, size, _) {
    last Removal.next_step returned step and step == :cut_to(size)
  }

  // A removal is begun, advanced or given up only by these, and no file is changed in another way.
  claim never uses Archive.commit except [staging.commit_due, publish_and_remove, abandon]
  claim never uses Archive.stage except [staging.commit_due, abandon]
  claim never uses take_step except [publish_and_remove]
  claim never uses Mailbox.overwrite except [take_step]
  claim never uses Mailbox.cut_to except [take_step]
  claim never uses files except [
    files.read,
    mailbox.with_locks,
    Mailbox.overwrite,
    Mailbox.cut_to,
    Mailbox.sync,
    archive.peek_unsent,
    Archive.open,
    Archive.remove_leftovers,
    Archive.stage,
    Archive.commit,
    Archive.publish,
    Archive.write_message,
    Archive.remove_message,
    Archive.settle,
    Mailer.hand_over,
  ]

  // It's given up only if the user allows that, and the mailbox has been edited.
  claim before abandon(_, _) {
    rules.may_abandon and last Removal.next_step returned :conflict
  }

  // Nothing is sent or skipped until the run has finished with the mailbox, and unlocked it.
  claim never uses Mailer.hand_over except [sending.send]
  claim never uses Archive.settle except [sending.send, sending.skip]
  claim before sending.send(_, _) {
    rules.mailer is not none and mailbox.with_locks returned _ and sending.skip returned _
  }

  claim before sending.skip(_, skips) { skips == rules.skips and mailbox.with_locks returned _ }
  claim if succeeds and rules.mailer is not none { sending.send returned _ }

  // A run that succeeds has cleared up after any that was killed, with sending on or off.
  claim if succeeds { Archive.remove_leftovers returned _ }

  // A run that succeeds has looked at the mailbox, and carried out what it committed.
  claim if succeeds {
    staging.commit_due returned _
      and after staging.commit_due returned _ { publish_and_remove returned _ }
  }

  real_path = io.real_path(location.path)

  // Opening the folder may change it, and another run may send the issue while this one waits.
  has_skips = not rules.skips.is_empty()
  if has_skips {
    sending.check_skips(rules.skips, archive.peek_unsent(folder))
  }

  var archive = Archive.open(folder, wait)
  if has_skips { sending.check_skips(rules.skips, archive.unsent()) }

  drain_and_send(location, real_path, rules, wait, edit archive, edit report) catch e {
    report.unsent = archive.unsent().size catch _ { 0 }  // The first failure is the one to report.
    fail e
  }

  report.unsent = archive.unsent().size
}

fn drain_and_send(
  location: mailbox.Location,
  real_path: Str,
  rules: Rules,
  wait: Duration,
  edit archive: Archive,
  edit report: Report,
) {
  proved require archive.staged.size == 0

  archive.remove_leftovers()
  mailbox.with_locks(location, wait, locked => {
    recover(locked, real_path, rules, edit archive, edit report)
    waiting = staging.commit_due(locked, real_path, rules, edit archive, edit report)
    publish_and_remove(locked, real_path, edit archive, edit report)
    report.waiting = waiting
  })

  sending.skip(archive, rules.skips, edit report.skipped)
  if rules.mailer is some(mailer) { sending.send(archive, mailer, edit report.sent) }
}

fn recover(
  locked: Mailbox,
  real_path: Str,
  rules: Rules,
  edit archive: Archive,
  edit report: Report,
) {
  proved require archive.staged.size == 0
  claim if succeeds { archive.is_idle() }

  was_interrupted = archive.pending() is not none
  publish_and_remove(locked, real_path, edit archive, edit report) catch Refusal(refusal) {
    if not (rules.may_abandon and refusal is :changed_by_another) { fail refusal }
    return abandon(edit archive, edit report)
  }

  report.has_recovered = was_interrupted
}

// The mailbox may have been left half rewritten, so the state can have the only whole copy of the
// posts that were to stay.
fn abandon(edit archive: Archive, edit report: Report) {
  pending = copy archive.pending() else panic("only a pending removal is refused")
  item = archive.stage(:rescued, pending.removal.kept)
  report.details[item] = "the posts that were to stay in the mailbox"
  archive.commit(none)
  archive.publish(published => report.published.push(published))
}

// Publishes what's committed, and takes it out of the mailbox. Recovery is just this, done again.
fn publish_and_remove(locked: Mailbox, real_path: Str, edit archive: Archive, edit report: Report) {
  // Nothing leaves the mailbox until the files that hold it have been published.
  claim before take_step(_, _) { Archive.publish returned _ }

  // Each step is one of the saved removal, on its own mailbox, and what's saved next is its result.
  claim before take_step(_, removal) {
    last Archive.pending returned some(saved) and saved == Pending { mailbox: real_path, removal }
  }

  claim before Archive.commit(_, pending) {
    last take_step returned remaining
      and pending == remaining.map(removal => Pending { mailbox: real_path, removal })
  }

  claim if succeeds and old archive.staged.size == 0 { archive.is_idle() }

  archive.publish(item => report.published.push(item))
  while archive.pending() is some(pending) {
    if pending.mailbox != real_path { fail Refusal.other_mailbox_pending(pending.mailbox) }
    remaining = take_step(locked, pending.removal)
    archive.commit(remaining.map(removal => Pending { mailbox: real_path, removal }))
  }
}

// Takes a removal's next step, and returns what's left of it.
fn take_step(locked: Mailbox, removal: Removal) -> Removal? {
  // The step is decided from what the mailbox holds now, and writes just the removal's image.
  claim before Removal.next_step(deciding, found) {
    deciding == removal and last Mailbox.read returned contents and contents == found
  }

  claim before Mailbox.overwrite(_, bytes) { is_image(removal, bytes) }
  claim before Mailbox.cut_to(_, _, seen_size) {
    last Mailbox.read returned found and found.size == seen_size
  }

  // A step counts as taken only once the mailbox has been changed, and synced.
  claim if succeeds {
    last Removal.next_step returned step and match step {
      :overwrite => Mailbox.overwrite returned _
        and result == Removal { ..removal, stage: :overwritten }
      :restart(next) => Mailbox.sync returned _ and result == next
      :cut_to(_) => result == if Mailbox.cut_to returned true { none } else { removal }
      :conflict => false
    }
  }

  found = locked.read()
  match removal.next_step(found) {
    :overwrite => {
      locked.overwrite(removal.image())
      Removal { ..removal, stage: :overwritten }
    }
    :restart(next) => {
      locked.sync()
      next
    }
    :cut_to(size) => if locked.cut_to(size, seen_size: found.size) { none } else { removal }
    :conflict => fail Refusal.changed_by_another
  }
}
