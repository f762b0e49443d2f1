// One run: finish what an earlier run left undone, publish what's due, and then send it.
import io
import ./archive { Archive }
import ./mailbox { Mailbox }
import ./mailer { Mailer }
import ./publishing
import ./recovery
import ./removal { Removal }
import ./report { Report }
import ./rules { Rules }
import ./sending
import ./staging

pub fn run(
  location: mailbox.Location,
  folder: Path,
  rules: Rules,
  wait: Duration,
  edit report: Report,
) {
  // The mailbox is changed only as `next_step` has decided.
  claim before Mailbox.overwrite(_, _) { last Removal.next_step returned :overwrite }
  claim before Mailbox.cut_to(_, size, _) {
    last Removal.next_step returned step and step == :cut_to(size)
  }

  // A removal is begun, advanced or given up only by these, and no file is changed in another way.
  claim never uses Archive.commit except [
    staging.commit_due,
    publishing.publish_and_remove,
    recovery.abandon,
  ]
  claim never uses Archive.stage except [staging.commit_due, recovery.abandon]
  claim never uses publishing.take_step except [publishing.publish_and_remove]
  claim never uses Mailbox.overwrite except [publishing.take_step]
  claim never uses Mailbox.cut_to except [publishing.take_step]
  claim never uses files except [
    files.read,
    mailbox.with_locks,
    Mailbox.overwrite,
    Mailbox.cut_to,
    Mailbox.sync,
    archive.peek_unsent,
    Archive.open,
    Archive.remove_leftovers,
    Archive.stage,
    Archive.commit,
    Archive.publish,
    Archive.write_message,
    Archive.remove_message,
    Archive.settle,
    Mailer.hand_over,
  ]

  // It's given up only if the user allows that, and the mailbox has been edited.
  claim before recovery.abandon(_, _) {
    rules.may_abandon and last Removal.next_step returned :conflict
  }

  // Nothing is sent or skipped until the run has finished with the mailbox, and unlocked it.
  claim never uses Mailer.hand_over except [sending.send]
  claim never uses Archive.settle except [sending.send, sending.skip]
  claim before sending.send(_, _) {
    rules.mailer is not none and mailbox.with_locks returned _ and sending.skip returned _
  }

  claim before sending.skip(_, skips) { skips == rules.skips and mailbox.with_locks returned _ }
  claim if succeeds and rules.mailer is not none { sending.send returned _ }

  // A run that succeeds has cleared up after any that was killed, with sending on or off.
  claim if succeeds { Archive.remove_leftovers returned _ }

  // A run that succeeds has looked at the mailbox, and carried out what it committed.
  claim if succeeds {
    staging.commit_due returned _
      and after staging.commit_due returned _ { publishing.publish_and_remove returned _ }
  }

  real_path = io.real_path(location.path)

  // Opening the folder may change it, and another run may send the issue while this one waits.
  has_skips = not rules.skips.is_empty()
  if has_skips {
    sending.check_skips(rules.skips, archive.peek_unsent(folder))
  }

  var archive = Archive.open(folder, wait)
  if has_skips { sending.check_skips(rules.skips, archive.unsent()) }

  drain_and_send(location, real_path, rules, wait, edit archive, edit report) catch e {
    report.unsent = archive.unsent().size catch _ { 0 }  // The first failure is the one to report.
    fail e
  }

  report.unsent = archive.unsent().size
}

fn drain_and_send(
  location: mailbox.Location,
  real_path: Str,
  rules: Rules,
  wait: Duration,
  edit archive: Archive,
  edit report: Report,
) {
  proved require archive.staged.size == 0

  archive.remove_leftovers()
  mailbox.with_locks(location, wait, locked => {
    recovery.recover(locked, real_path, rules, edit archive, edit report)
    waiting = staging.commit_due(locked, real_path, rules, edit archive, edit report)
    publishing.publish_and_remove(locked, real_path, edit archive, edit report)
    report.waiting = waiting
  })

  sending.skip(archive, rules.skips, edit report.skipped)
  if rules.mailer is some(mailer) { sending.send(archive, mailer, edit report.sent) }
}
