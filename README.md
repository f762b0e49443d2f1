# digest

Drains a mailing list's mailbox file into numbered digest issues, on Linux. It locks the mailbox, groups replies into conversations, publishes each issue that's due with a contents list, and removes those posts. Run it from cron as often as you like. After a crash, just run it again.

## Try it
Build it with `stet build`, which writes tmp/main.

```sh
cat > tmp/club <<'MAIL'
From bob@example.org Tue Jan  5 22:10:00 2027
From: Bob <bob@example.org>
Subject: Re: Saturn
In-Reply-To: <1@example.org>

Titan too.

From ann@example.org Tue Jan  5 22:11:00 2027
From: Ann Lee <ann@example.org>
Subject: Saturn
Message-ID: <1@example.org>

The rings are opening again.

From cy@example.org Tue Jan  5 23:00:00 2027
Subject: M42

The seeing was
MAIL
tmp/main tmp/club tmp/issues --title 'Observing reports'
```
```text
set aside incomplete-0001.mbox (it ends in its body)
published issue-0001.eml (2 posts)
0 posts waiting
```
tmp/issues/issue-0001.eml is a MIME digest, ready for a mailer to address and send. It has each post in full, after this list:
```text
Observing reports, issue 1
2 posts in 1 conversation

  1. Saturn (Ann Lee)
  2.   Re: Saturn (Bob)
```

| `digest MAILBOX FOLDER` | Default | |
|-|-|-|
| `--title TEXT` | Digest | What the issues are called |
| `--max-size SIZE` | 64K | The mail that fills an issue, counted as the mailbox stores it |
| `--max-age TIME` | 24h | How long a post may wait. `0s` publishes everything |
| `--wait TIME` | 30s | How long to wait for the folder's lock, and then for the mailbox's |
| `--no-dot-lock` | | Don't use MAILBOX.lock, as when you can't write in its folder |
| `--abandon` | | See "Crashes" |

It exits with 0 on success, 75 if a lock stayed busy, 2 for a wrong option and 1 for any other failure. Published files may be moved out of FOLDER at any time. Leave its hidden files, which keep the numbering and the recovery.

## What goes in an issue
An issue is due when the waiting mail would fill one, or when a post has waited for `--max-age`. Conversations go in the order that they began, until the next doesn't fit. Only a conversation that's too large for any issue is split. A post that's too large gets an issue of its own.

## Incomplete deliveries
A complete delivery has a `From ` line, a header, a blank line, a body and a closing blank line. Its body is as long as any Content-Length says, and a multipart has its closing boundary. Anything else is moved, byte for byte, to `incomplete-NNNN.mbox`. The next message is still found if it begins in the middle of the broken line.

## Crashes
Mailers have to take at least one of the three locks that the program takes: fcntl, flock or MAILBOX.lock. The mailbox is rewritten in place, so it keeps its owner and mode, and a mailer may already have it open. After a kill or a power cut it may be half rewritten. Mail can still be appended, and the next run finishes the job and keeps that mail. Mailers that use MAILBOX.lock may have to wait for that run.

Don't edit the mailbox in between. If the next run finds that someone has, it leaves the mailbox alone and fails. To go on, delete from the mailbox the posts that are already in issues, and run once with `--abandon`. That saves the posts that were to stay as `rescued-NNNN.mbox`. Append any that the mailbox has lost.

## What's proved, and what's tested
Proved, for every input:
- Grouping posts and planning issues neither loses nor repeats a post.
- No post is planned for an earlier issue than a waiting post whose ID it names, or for any issue while that post stays behind.
- The posts that stay wouldn't fill an issue, and none is overdue or dated over 26 hours ahead.
- Whatever the mailbox holds, recovery decides to overwrite only its old contents and the run's own writes, and to drop only zeros. If those are intact, it goes on, and keeps what has been appended.
- The mailbox is overwritten or cut only on such a decision. Finishing a run takes no such step until publishing has succeeded.

Only tested:
- Splitting the mailbox (with a delivery cut at every byte), reading headers and IDs, and the text of an issue.
- Keeping conversations together, the order inside an issue, and the size limit, on generated posts.
- That the steps add up to each message appearing exactly once. Simulations try kills, power cuts, disk failures and overlapping runs, with mail arriving before the recovery.
- The locks. test/mailers.py races the built program against mailers of each kind, and kills it at random.

The mailbox is held in memory, a few times over. test/large.py drains 100,000 posts (50 MB) in about a second and 200 MB.
