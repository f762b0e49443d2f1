// One run: finish what an earlier run left undone, and then publish what's due.
import io
import zone
import ./archive { Archive, Pending }
import ./conversations
import ./deliveries
import ./issue
import ./mailbox { Mailbox }
import ./plan
import ./post { Post }
import ./removal { Removal }
import ./separator

// `may_abandon` lets the run give up an earlier removal that can't be finished.
pub data Rules { title: Text, policy: plan.Policy, local_zone: zone.Zone, may_abandon: Bool }

// What a run has done. It's filled in as the run goes, so that it's still true after a failure.
pub data Report {
  published: List<archive.Item> = [],
  details: Map<archive.Item, Text> = Map(),
  has_recovered: Bool = false,
  waiting: Size? = none,
}

pub type Refusal = not_a_mailbox | changed_by_another | other_mailbox_pending(Text)

pub fn run(
  location: mailbox.Location,
  folder: Path,
  rules: Rules,
  wait: Duration,
  edit report: Report,
) {
  // The mailbox is changed only as `next_step` has decided.
  claim before Mailbox.overwrite(_, _) { last Removal.next_step returned :overwrite }
  claim before Mailbox.cut_to(_, size, _) {
    last Removal.next_step returned step and step == :cut_to(size)
  }

  name = io.real_path(location.path)
  var archive = Archive.open(folder, wait)
  mailbox.with_locks(location, wait, locked => {
    recover(locked, name, rules, edit archive, edit report)
    waiting = begin(locked, name, rules, edit archive, edit report)
    finish(locked, name, edit archive, edit report)
    report.waiting = waiting
  })
}

fn recover(locked: Mailbox, name: Str, rules: Rules, edit archive: Archive, edit report: Report) {
  was_interrupted = archive.pending() is not none
  finish(locked, name, edit archive, edit report) catch Refusal(refusal) {
    if not (rules.may_abandon and refusal is :changed_by_another) { fail refusal }
    return abandon(edit archive, edit report)
  }

  report.has_recovered = was_interrupted
}

// The mailbox may have been left half rewritten, so the state can have the only whole copy of the
// posts that were to stay.
fn abandon(edit archive: Archive, edit report: Report) {
  pending = copy archive.pending() else panic("only a pending removal is refused")
  item = archive.stage(:rescued, pending.removal.kept)
  report.details[item] = "the posts that were to stay in the mailbox"
  archive.commit(none)
  archive.publish(published => report.published.push(published))
}

// Commits the issues that are due and the incomplete deliveries, along with their removal from the
// mailbox. Returns the number of posts that go on waiting.
fn begin(
  locked: Mailbox,
  name: Str,
  rules: Rules,
  edit archive: Archive,
  edit report: Report,
) -> Size {
  contents = locked.read()
  found = deliveries.split(contents)

  // Naming the wrong file would otherwise empty it.
  if found is [only] and only.flaw is :no_separator and not separator.could_begin(only.bytes) {
    fail Refusal.not_a_mailbox
  }

  var posts = List<Post>()
  for delivery in found {
    if delivery.flaw is some(flaw) {
      item = archive.stage(:incomplete, delivery.bytes)
      report.details[item] = flaw.description
    } else {
      posts.push(post.read(posts.size, delivery.bytes, rules.local_zone))
    }
  }

  now = Clock.now()
  entries = conversations.arrange(posts)
  planned = plan.make(entries, rules.policy, now)
  for batch in planned.issues {
    item = archive.stage(:issue, issue.render(rules.title, archive.next_number(:issue), now, batch))
    report.details[item] = batch.size.with_noun("post", "posts")
  }

  if planned.waiting.size < found.size {
    var kept = List<u8>()
    for entry in planned.waiting.sorted_by(entry => entry.post.position) {
      kept.extend(entry.post.bytes)
    }

    // Recovery counts on finding these contents again, even if a mailer didn't sync them.
    locked.sync()
    archive.commit(Pending { mailbox: name, removal: Removal(contents, kept) })
  }

  planned.waiting.size
}

// Publishes what's committed, and takes it out of the mailbox. Recovery is just this, done again.
fn finish(locked: Mailbox, name: Str, edit archive: Archive, edit report: Report) {
  // Nothing leaves the mailbox until the files that hold it have been published.
  claim before take_step(_, _) { Archive.publish returned _ }

  archive.publish(item => report.published.push(item))
  while archive.pending() is some(pending) {
    if pending.mailbox != name { fail Refusal.other_mailbox_pending(pending.mailbox) }
    remaining = take_step(locked, pending.removal)
    archive.commit(remaining.map(removal => Pending { mailbox: name, removal }))
  }
}

// Takes a removal's next step, and returns what's left of it.
fn take_step(locked: Mailbox, removal: Removal) -> Removal? {
  found = locked.read()
  match removal.next_step(found) {
    :overwrite => {
      locked.overwrite(removal.image())
      Removal { ..removal, stage: :overwritten }
    }
    :restart(next) => {
      locked.sync()
      next
    }
    :cut_to(size) => if locked.cut_to(size, seen_size: found.size) { none } else { removal }
    :conflict => fail Refusal.changed_by_another
  }
}
