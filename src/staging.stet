// The first half of a run: decide what leaves the mailbox, stage the files that will hold it, and
// commit them. This changes neither the mailbox nor the folder's visible files.
import zone
import ./archive { Archive, Pending, Staged }
import ./conversations { Entry }
import ./deliveries { Delivery }
import ./issue
import ./mailbox { Mailbox }
import ./mailer
import ./post { Post }
import ./removal { Removal }
import ./report { Refusal, Report }
import ./rules { Rules }
import ./stumps
import ./urgent { Queue }

// Commits the issues that are due and the deliveries that aren't posts, along with their removal
// from the mailbox. Returns the number of posts that go on waiting.
pub fn commit_due(
  locked: Mailbox,
  real_path: Str,
  rules: Rules,
  edit archive: Archive,
  edit report: Report,
) -> Size {
  proved require archive.is_idle()

  // The plan is made, by the run's rules, from each post in the mailbox, once.
  claim Mailbox.read.calls.size <= 1, deliveries.split.calls.size <= 1
  claim Queue.make_plan.calls.size <= 1
  claim before Queue.make_plan(queue, policy, now) {
    policy == rules.policy
      and Clock.now returned now
      and last Mailbox.read returned contents
      and last deliveries.split(contents) returned found
      and last urgent.divide(posts, addresses, max_size) returned divided
      and posts.map(post => post.bytes) == bytes_of_posts(found)
      and addresses == rules.urgent_addresses
      and max_size == policy.max_size
      and queue == divided
  }

  // What's committed is each delivery that isn't a post and then each planned issue, and the
  // removal of all but the posts that wait. So each delivery is in one file, or stays in the
  // mailbox.
  claim before Archive.commit(committing, pending) {
    last Mailbox.read returned contents
      and last deliveries.split returned found
      and last Queue.make_plan returned planned
      and last Clock.now returned now
      and are_files_for(committing.staged, all_but_posts(found), planned.issues, rules, now)
      and pending is some(saved)
      and saved.mailbox == real_path
      and saved.removal.old_size == contents.size
      and saved.removal.stage == :overwriting(contents)
      and is_mailbox_of(saved.removal.kept, planned.waiting)
      and Mailbox.sync returned _
  }

  // That's committed, once, unless there's nothing to publish or set aside.
  claim Archive.commit.calls.size <= 1
  claim if succeeds {
    last deliveries.split returned found
      and last Queue.make_plan returned planned
      and (Archive.commit returned _
        or (all_but_posts(found).size == 0 and planned.issues.size == 0))
  }

  // No issue is taken for a post, so none is published or sent again.
  claim before urgent.divide(posts, _, _) {
    every post in posts { not has_issue_id(post) }
  }

  // No urgent post goes on waiting.
  claim if succeeds {
    last Queue.make_plan returned planned and every entry in planned.waiting {
      not urgent.is_urgent(entry.post, rules.urgent_addresses)
    }
  }

  contents = locked.read()
  found = deliveries.split(contents)

  // Naming the wrong file would otherwise empty it.
  if found is [only]
      and only.kind is :incomplete(:no_separator)
      and not stumps.could_fill(only.bytes) {
    fail Refusal.not_a_mailbox
  }

  stage_all_but_posts(found, edit archive, edit report)
  now = Clock.now()
  posts = read_posts(found, rules.local_zone)
  queue = urgent.divide(posts, rules.urgent_addresses, rules.policy.max_size)
  planned = queue.make_plan(rules.policy, now)
  prove queue.ahead.size + queue.behind.size == posts.size
  prove planned.issues.size == 0 or planned.waiting.size < posts.size
  stage_issues(planned.issues, rules, now, edit archive, edit report)

  if planned.waiting.size < found.size {
    // Recovery counts on finding these contents again, even if a delivery agent didn't sync them.
    locked.sync()
    archive.commit(Pending {
      mailbox: real_path,
      removal: Removal(contents, mailbox_of(planned.waiting)),
    })
  }

  planned.waiting.size
}

fn stage_all_but_posts(found: [Delivery], edit archive: Archive, edit report: Report) {
  proved require archive.staged.size == 0
  claim if succeeds { are_set_aside(archive.staged, all_but_posts(found)) }

  for delivery in found {
    if delivery.kind.reason_to_set_aside() is some(reason) {
      item = archive.stage(:incomplete, delivery.bytes)
      report.details[item] = reason
    }
  }
}

fn read_posts(found: [Delivery], local_zone: zone.Zone) -> List<Post> {
  from found
  claim result.map(post => post.bytes) == bytes_of_posts(found)
  claim every at, post in result { post.position == at }
  claim if found.all(
    delivery => delivery.kind is not :post or not deliveries.has_issue_id(delivery.bytes)
  ) {
    every post in result { not has_issue_id(post) }
  }

  var posts = List<Post>()
  for delivery in found {
    if delivery.kind is :post {
      posts.push(post.read(posts.size, delivery.bytes, local_zone))
    }
  }

  posts
}

fn stage_issues(
  issues: [[Entry]],
  rules: Rules,
  now: Moment,
  edit archive: Archive,
  edit report: Report,
) {
  spec earlier = old archive.staged
  claim if succeeds {
    earlier.is_prefix_of(archive.staged)
      and are_issues(archive.staged[earlier.size..], issues, rules, now)
  }

  for at, batch in issues {
    invariant earlier.is_prefix_of(archive.staged)
      and are_issues(archive.staged[earlier.size..], issues[..at], rules, now)
    invariant at == 0
      or archive.staged[earlier.size].item.number + at - 1 == archive.last_number(:issue)

    text = issue.render(rules.title, archive.next_number(:issue), now, batch)
    item = archive.stage(:issue, text, rules.mailer.map(_ => mailer.new_id_line()))
    report.details[item] = batch.size.with_noun("post", "posts")
  }
}

// Returns a mailbox that has just these posts, in the order that they came.
fn mailbox_of(entries: [Entry]) -> List<u8> {
  claim is_mailbox_of(result, entries)

  entries.sorted_by(entry => entry.post.position).flat_map(entry => copy entry.post.bytes)
}

spec fn has_issue_id(post: Post) -> Bool { post.id is some(id) and id.ends_with("@digest.invalid") }

spec fn bytes_of_posts(found: [Delivery]) -> [[u8]] {
  found.filter(delivery => delivery.kind is :post).map(delivery => delivery.bytes)
}

spec fn all_but_posts(found: [Delivery]) -> [Delivery] {
  found.filter(delivery => delivery.kind is not :post)
}

spec fn are_files_for(
  files: [Staged],
  set_aside: [Delivery],
  issues: [[Entry]],
  rules: Rules,
  date: Moment,
) -> Bool {
  set_aside.size <= files.size
    and are_set_aside(files[..set_aside.size], set_aside)
    and are_issues(files[set_aside.size..], issues, rules, date)
}

// There's a file for each delivery, with exactly its bytes.
spec fn are_set_aside(files: [Staged], set_aside: [Delivery]) -> Bool {
  files.size == set_aside.size and every at, file in files {
    file.item.kind == :incomplete and file.contents == set_aside[at].bytes and not file.is_to_send
  }
}

// There's a file for each issue, with its posts and no others, and they're numbered in order with
// no gap. They're to be sent just if sending is on.
spec fn are_issues(files: [Staged], issues: [[Entry]], rules: Rules, date: Moment) -> Bool {
  files.size == issues.size and every at, file in files {
    file.item.kind == :issue
      and file.item.number == files[0].item.number + at
      and file.is_to_send == (rules.mailer is not none)
      and issue.is_issue(file.contents, rules.title, file.item.number, date, issues[at])
  }
}

// The bytes are those of the posts, each once, in the order that they came.
spec fn is_mailbox_of(bytes: [u8], entries: [Entry]) -> Bool {
  any ordered: List<Entry> {
    is_permutation(ordered, entries)
      and (every at in 1..ordered.size {
        ordered[at - 1].post.position <= ordered[at].post.position
      })
      and bytes == ordered.flat_map(entry => entry.post.bytes)
  }
}
