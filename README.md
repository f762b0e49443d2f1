# digest

Drains a mailing list's mailbox file into numbered digest issues, on Linux. It locks the mailbox, groups replies into conversations, publishes each issue that's due with a contents list, and removes those posts. Run it from cron as often as you like. After a crash, just run it again.

## Try it
Build it with `stet build`, which writes tmp/main.

```sh
cat > tmp/club <<'MAIL'
From bob@example.org Tue Jan  5 22:10:00 2027
From: Bob <bob@example.org>
Subject: Re: Saturn
In-Reply-To: <1@example.org>

Titan too.

From ann@example.org Tue Jan  5 22:11:00 2027
From: Ann Lee <ann@example.org>
Subject: Saturn
Message-ID: <1@example.org>

The rings are opening again.

From cy@example.org Tue Jan  5 23:00:00 2027
Subject: M42

The seeing was
MAIL
tmp/main tmp/club tmp/issues --title 'Observing reports'
```
```text
set aside incomplete-0001.mbox (it ends in its body)
published issue-0001.eml (2 posts)
0 posts waiting
```
tmp/issues/issue-0001.eml is a MIME digest, ready for a mailer to address and send. It has each post in full, after this list:
```text
Observing reports, issue 1
2 posts in 1 conversation

  1. Saturn (Ann Lee)
  2.   Re: Saturn (Bob)
```

| `digest MAILBOX FOLDER` | Default | |
|-|-|-|
| `--title TEXT` | Digest | What the issues are called |
| `--max-size SIZE` | 64K | The mail that fills an issue, counted as the mailbox stores it |
| `--max-age TIME` | 24h | How long a post may wait. `0s` publishes everything |
| `--wait TIME` | 30s | How long to wait for the folder's lock, and then for the mailbox's |
| `--no-dot-lock` | | Don't use .lock files, as when you can't write in the mailbox's folder |
| `--abandon` | | See "Crashes" |

It exits with 0 on success, 75 if a lock stayed busy, 2 for a wrong option and 1 for any other failure. Published files may be moved out of FOLDER at any time. Leave its hidden files, which keep the numbering and the recovery.

## What goes in an issue
An issue is due when the waiting mail would fill one, or when a post has waited for `--max-age`. Conversations go in the order that they began, until the next doesn't fit. Only a conversation that's too large for any issue is split. A post that's too large gets an issue of its own.

## Incomplete deliveries
A complete delivery has a `From ` line, a header, a blank line, a body and a closing blank line. Its body is as long as any Content-Length says, as it's stored or as it was sent with CR LF, and a multipart has its closing boundary. Anything else is moved, byte for byte, to `incomplete-NNNN.mbox`. The next message is still found if it begins in the middle of the broken line, so long as its `From ` line has a date. NOTES.md lists the rare cuts that are misread.

## Crashes
Mailers have to take at least one of the three locks that the program takes: fcntl, flock or MAILBOX.lock. If MAILBOX is a symbolic link, there's a .lock beside the link and another beside the file. The mailbox is rewritten in place, so it keeps its owner and mode, and a mailer may already have it open. After a kill or a power cut it may be half rewritten. Mail can still be appended, and the next run finishes the job and keeps that mail. Mailers that use MAILBOX.lock may have to wait for that run.

Don't edit the mailbox in between. If the next run finds that someone has, it leaves the mailbox alone and fails. To go on, delete from the mailbox the posts that are already in issues, and run once with `--abandon`. That saves the posts that were to stay as `rescued-NNNN.mbox`. Append any that the mailbox has lost.

## What's proved, and what's tested
The proofs cover every input. They don't show that a run ends, or that it never panics.

| Proved | Where the proof stops, and tests take over |
|-|-|
| **Splitting.** The deliveries, put together, are the mailbox's bytes, apart from blank lines at its top. One is taken for complete only if it begins with `From ` and ends with a blank line. | That the cuts fall between messages, and which deliveries are complete. Tests cut a delivery at every byte. |
| **Nothing is lost or repeated by a run.** What it commits has each incomplete delivery in a file of its own, byte for byte. Each complete one is either in one issue, or among the posts that are to stay, which keep their bytes and their order. | That the runs before and after a crash add up to exactly once. Simulations try kills, power cuts, disk failures and overlapping runs, and generated histories mix crashes with replies and torn mail. |
| **Reading order.** A reply comes after each waiting post whose ID it names, in the same issue or one with a higher number, and isn't published while that post stays. The one exception is posts that answer each other in a circle, which share an issue. | Reading the IDs from a header, and the order of posts that don't answer each other. |
| **Conversations.** Posts are in one conversation exactly when shared IDs join them. Its posts are next to each other, and one that fits in an issue isn't split. | That conversations go in the order that they began. |
| **Size and age.** No issue is empty, and only a single post or a circle makes one that's over `--max-size`. An issue is made only when it's due, and ends only where what's next doesn't fit. The posts that stay wouldn't fill an issue, and none is overdue or dated over 26 hours ahead. | Reading a post's time of arrival, and the options. |
| **An issue's text.** After the contents list come its posts and no others, each once, in order, and unchanged but for the mailbox's `From ` line, closing line and `>` quoting. | The issue's header and contents list, and that a mail program reads it all back. |
| **Publishing.** Files are saved durably before they're committed. Only a committed file is given its name, and never over another file. One is discarded only if it's uncommitted, or is a second name for the published file. A new file's number is above every one in the state that the run loaded. | That every committed file is found and given the right name, that the saved state reads back, and that numbers go on from the files in the folder. |
| **Removal.** Whatever the mailbox holds, a run decides to overwrite only its old contents and the run's own writes, and to drop only zeros. If those are intact, it goes on, and keeps what has been appended. The mailbox is overwritten or cut only as decided, and only after publishing has succeeded. A step is recorded as done only once it's synced. A removal is given up only with `--abandon`, and only if the mailbox isn't as a crash could have left it. | What a crash or a power cut can leave on the disk, and what `--abandon` rescues. |
| **Locks.** A run gets the mailbox only after it has taken the flock and fcntl locks, and its dot locks if it uses them. | What the dot locks are named and which are stale, that it holds the locks to the end, and that they keep mailers out. test/mailers.py races the built program against mailers of each kind, and kills it at random. |

Reading the mailbox file is only tested, so these rules are about the bytes that were read. A run that failed would keep most of these rules too, so it's the tests that show that runs succeed.

The mailbox is held in memory, a few times over. test/large.py drains 100,000 posts (50 MB) in about a second and 200 MB.
