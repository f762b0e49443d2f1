# digest

This Linux program makes a mailing list's digest, for members who would rather get one bundle of recent posts than each post by itself.

The posts pile up in one mailbox file. Each run locks that mailbox, groups replies into conversations, and works out which posts are due. It publishes those in a folder as numbered *issues*, each with a contents list, and removes them from the mailbox. A message that was only half delivered is set aside in a file of its own. The program can also send the issues to the members. Run it from cron as often as you like, and after a crash, just run it again.

It works with two other kinds of program. A *delivery agent*, such as procmail, appends mail to the mailbox. The *mailer*, such as sendmail, sends the issues.

## Try it
Run these commands in the project's folder. They build the program as tmp/main, write a small mailbox and make a digest of it. The mailbox has a reply, the post that it answers, and a message that was cut off.

```sh
stet build
cat > tmp/club <<'MAIL'
From bob@example.org Tue Jan  5 22:10:00 2021
From: Bob <bob@example.org>
Subject: Re: Saturn
In-Reply-To: <1@example.org>

Titan too.

From ann@example.org Tue Jan  5 22:11:00 2021
From: Ann Lee <ann@example.org>
Subject: Saturn
Message-ID: <1@example.org>

The rings are opening again.

From cy@example.org Tue Jan  5 23:00:00 2021
Subject: M42

The seeing was
MAIL
tmp/main tmp/club tmp/issues --title 'Observing reports'
```
The posts are more than a day old, so they're due, and the last command prints this:
```text
set aside incomplete-0001.mbox (it ends in its body)
published issue-0001.eml (2 posts)
0 posts waiting
```
The mailbox is now empty, and both files are in tmp/issues. issue-0001.eml is a MIME digest with no addresses. It has each post in full, with all its header fields, after this list:
```text
Observing reports, issue 1
2 posts in 1 conversation

  1. Saturn (Ann Lee)
  2.   Re: Saturn (Bob)
```

## What's proved, and what's only tested
Stet's compiler proves these things about any one run, whatever the mailbox holds:
- The run assigns each message that it finds to just one place: an issue, a set-aside file or the mailbox. What's set aside or left waiting keeps every byte.
- A reply doesn't come before a waiting post whose ID it names, unless they answer each other in a circle.
- A conversation that fits in an issue isn't split, and no post that's found to be overdue or urgent is left waiting.
- Mail leaves the mailbox only after publishing has ended without an error. Removing it overwrites only bytes that were read or written for that removal. A recovery that finds those intact keeps the mail that has been appended.
- With sending on, the unsent issues that the run finds go to the mailer whole and in order, until one fails or the run is stopped. Each stays unsent unless the mailer takes it or you skip it.

These things are only tested:
- The mail and the options are read correctly. That includes where a message begins, whether it's complete, and what its IDs, date and sender are.
- A run ends and succeeds, and its files appear under the right names. A mail program can read each issue and its contents list.
- The locks keep delivery agents and other runs out.
- Over many runs, with kills, power cuts and disk failures among them, each post is published once and each issue is sent.

"Limits" lists the cases that are known to go wrong, and "The proofs in detail" says just where each proof stops.

## Options and exit codes
The command is `digest MAILBOX FOLDER`, and it takes these options.

| Option | Default | Meaning |
|-|-|-|
| `--title TEXT` | Digest | What the issues are called |
| `--max-size SIZE` | 64K | The mail that fills an issue, counted as the mailbox stores it |
| `--max-age TIME` | 24h | How long a post may wait. `0s` publishes everything |
| `--urgent ADDRESS` | | Publish the posts from this address at once. It may be repeated |
| `--wait TIME` | 30s | How long to wait for the folder's lock, and then for the mailbox's |
| `--no-dot-lock` | | Don't use .lock files, as when you can't write in the mailbox's folder. Every delivery agent then has to take an fcntl or flock lock (`--help` calls them mailers here) |
| `--abandon` | | See "Crashes" |
| `--mailer PROGRAM`, `--from ADDRESS`, `--to ADDRESS` | | Together, they turn sending on |
| `--reply-to ADDRESS` | | Where replies to a sent issue go |
| `--send-wait TIME` | 5m | How long the mailer may take over each issue |
| `--skip N` | | Give up sending issue N |

It exits with 0 on success, 75 if a lock stayed busy or the mailer didn't take an issue, 2 for a wrong option and 1 for any other failure, apart from the two in "Limits". Published files may be moved out of FOLDER at any time, sent or not. Leave its hidden files, which keep the numbering, the recovery and the unsent issues. The folder's files follow the umask, even if the mailbox is private.

## What goes in an issue
An issue is due when the waiting mail would fill one, or when a post has waited for `--max-age`. Conversations go in the order that they began, until the next doesn't fit. Only a conversation that's too large for any issue is split. A post that's too large gets an issue of its own.

## Urgent posts
```sh
tmp/main tmp/club tmp/issues --urgent notices@example.org --urgent alerts@example.org
```
A post is *urgent* if the first address in its first `From:` field is one of these, ignoring ASCII case. The display name and the mailbox's `From ` line don't count, and nothing checks that the field is honest. ADDRESS has the same form as for `--from`, and sending may be on or off. An incomplete delivery is set aside, whoever sent it.

A run publishes the urgent posts that it finds, whatever their age, in its first new issue, and in further ones if `--max-size` calls for that. They keep their usual order, and other posts don't fill up those issues. The rest of the mail is then grouped, ordered and published or left waiting as if it were all that the mailbox held.

**An urgent post can take others along.** If its conversation fits in an issue, all of that goes with it. If not, just the waiting posts that it answers do, directly or through others, so that it's never read before them.

These issues are numbered and sent like any other, so one waits to be sent behind any earlier issue that's unsent.

## Sending
```sh
tmp/main tmp/club tmp/issues --mailer /usr/sbin/sendmail --from digest@example.org --to members@example.org
```
An issue that's made with sending on is *unsent* until the mailer takes it, and the folder keeps a hidden copy until then. Nothing else is ever sent. PROGRAM is a path, or a name on PATH. An address is printable ASCII with text on both sides of one `@`. It has no space and none of `,;<>()"\`, and doesn't begin with `-`.

Once it has unlocked the mailbox, a run with sending on hands over each unsent issue, lowest number first, and reports it as `sent issue-0043.eml`. A run that has already failed sends nothing. It starts `PROGRAM -i -f FROM -- TO`, with no shell. The input is the lines `From`, `To`, `Reply-To` if given and `Message-ID`, and then the issue as it was published, even if its file has been edited since. The addresses are this run's, and the Message-ID is the same on every try. The mailer's standard output is dropped, and its standard error is passed on. Other runs wait for the folder meanwhile, up to `--wait`.

The mailer has taken an issue if it exits with 0. If it ends another way, can't be started or outlasts `--send-wait`, the run says why, sends no more and exits with 75. The next run with sending on tries again, and new issues are still published. While any are unsent, a run's last line counts them, even with sending off.

If an issue is always refused, run once with `--skip N`, with sending on or off. Its published file stays. If N isn't unsent, the run changes nothing and exits with 1.

## Incomplete deliveries
A complete delivery has a `From ` line, a header, a blank line, a body and a closing blank line. Its body is as long as any Content-Length says, as it's stored or as it was sent with CR LF, and a multipart has its closing boundary at the start of a line, even inside a `message/rfc822` post. Anything else is moved, byte for byte, to `incomplete-NNNN.mbox`. The next message is still found if it begins in the middle of the broken line, so long as its `From ` line has a date and a header follows. In mid-line, a date with any word besides its own parts, a zone or `remote from HOST` is just text. "Limits" lists the rare cuts that are misread.

## Issues that come back
If the members' address also delivers to the mailbox, each sent issue comes back. A complete delivery whose own Message-ID ends in `@digest.invalid` is such an issue, and not a post. It's moved, byte for byte, to the next `incomplete-NNNN.mbox`, with the reason `it's an issue that came back`. That holds whatever its age or sender, with sending on or off. An issue that's cut off on its way back is reported like any other incomplete delivery. A reply to an issue is an ordinary post.

## Crashes
Delivery agents have to take at least one of the three locks that the program takes: fcntl, flock or MAILBOX.lock. If MAILBOX is a symbolic link, there's a .lock beside the link and another beside the file. The mailbox is rewritten in place, so it keeps its owner and mode, and a delivery agent may already have it open. After a kill or a power cut it may be half rewritten. Mail can still be appended, and the next run finishes the job and keeps that mail. Delivery agents that use MAILBOX.lock may have to wait for that run. The next run that succeeds also leaves no half-saved file of the killed one in FOLDER, with sending on or off. Files that the program didn't make stay.

Don't edit the mailbox in between. If the next run finds that someone has, it leaves the mailbox alone and fails. To go on, delete from the mailbox the posts that are already in issues, and run once with `--abandon`. That saves the posts that were to stay as `rescued-NNNN.mbox`. Append any that the mailbox has lost.

## Limits
**An issue can be sent twice.** If a kill, a power cut or a disk failure comes while an issue is being handed over, it's unknown whether the mailer took it, so it's sent again with the same Message-ID. So is one that a mailer had queued before it failed or was stopped.

**Don't replace FOLDER while the mailer runs.** That leaves the sent issue unsent in the old folder, so a later run on that folder sends it again.

**Nothing is kept from the members.** A post's `Bcc:` field reaches them. So do a post that a mail reader has marked as deleted (`X-Status: D`), and an IMAP server's internal message ("FOLDER INTERNAL DATA").

**A wrong file that quotes a delivery is drained like a mailbox.** A copy of this page would be, if it were named as MAILBOX.

**`--urgent` can misread a malformed `From:`.** With `--urgent u@x`, `Ann Lee; Secretary <u@x>` and `<u@x> via <list@x>` aren't urgent, and `<bob@x> on behalf of <u@x>` is.

**An issue that comes back is known only by its Message-ID.** A bounce or a forward that has another is still a post, and is published with the issue inside it. Another folder's issue is set aside too, so one digest can't be fed into another.

**Cuts that are misread.** A mailbox doesn't record whether a delivery finished, and these look just like their opposites.
- Plain text that's cut at a paragraph break, or just after one where it reads like the start of `From `, looks whole, and is published up to the break. So does a multipart, if an earlier line of its text begins with its own closing boundary.
- A delivery that's cut just after the `>` at the start of a line makes the next `From ` line look quoted. The two are published as one post, or set aside as one if a Content-Length or a boundary shows the cut. So it is with a cut just after `X-Mailbox-Line: `, where Postfix keeps an earlier `From ` line, and with any cut in mid-line if the next `From ` line has no date, or has other words in its date.
- A delivery that a power cut left with zeros in it, but with its end, is published. If the zeros cover its `From ` line, it's the tail of the post before.
- A body that's cut at a blank line, to just the size that its Content-Length gives when line ends are counted as CR LF, is published.

**A message is found by its first field,** if it follows a cut in mid-line or its `From ` line has no date. The next line has to be a quoted `From ` line or a header field. For this, a field's name begins with a letter or digit, goes on with any printable ASCII but space and colon, and may have blanks before its colon. A message that begins another way, as with `_Id: x`, is published as the tail of the delivery before. Text such as `10:30 sharp` passes for a field.

**Whole messages that are set aside.**
- A header with nothing after its blank line. A message with an empty body needs the mailbox's own closing blank line as well.
- A message whose Content-Length counts CR LF, if a footer was added on the way that still leaves its stored body short of that.
- A multipart that its sender didn't close, or whose boundary has a non-ASCII byte, an encoded word or a trailing space and so isn't found.
- The first part of a message that has a line ending in a dated `From ` line, and a header field on the next line. It looks like two deliveries. **The rest of that line, from `From ` on, is dropped,** and what follows it is published. Pasting a message's source with a space before its `From ` does this, and so does `When: From dusk Sat Jan 9 18:30 2027` above `Where: Hill Farm`.

**The mailbox's form.** The program expects mboxrd quoting, and lines of the form `From SENDER DATE`, with a date such as `Tue Jan  5 21:30:00 2027` or with none.
- If your delivery agent leaves `>From ` as it is (mboxo), such a line loses a `>` in the issue.
- If it quotes nothing and relies on Content-Length (mboxcl2), a message with a dated `From ` line in its body is split there.
- A `From ` line of another form, such as one with `ann at club` or `Tue, 5 Jan 2027`, is taken for text, so its message is published as the tail of the post before.
- `CST` and `PST` in a `From ` line always mean the US zones, even where they're the local zone's name. So a post that's dated `CST` in Shanghai waits 14 hours too long.

**A mailbox that's moved after a crash.** Every run on that folder fails, even with `--abandon`. Move the mailbox back to its old name, which a run with the new name prints, and run once to finish the recovery. Then it can be moved.

**Posts that answer each other in a circle** all go in the same issue, whatever its size, and one of them has to come first.

**A FOLDER that ends in `/.` is refused,** with exit code 1. Leave off the dot.

**Two failures have other exit codes.** A run with an unknown `TZ` exits with 2. One that can't write its report, as to a log on a full disk, exits with 101, though it has done its work.

## The proofs in detail
The proofs cover every input, one run at a time. A run saves its new files under hidden names, *commits* them by recording them in the folder, and then gives them their real names and removes their mail from the mailbox.

All the rules share these gaps, which are only tested:
- That the mailbox and the options are read correctly, and that the options reach the proved code.
- That a run ends, succeeds and never panics. One that failed would keep most of these rules too.
- That several runs add up to publishing each post once and sending each issue once. Simulations try kills, power cuts, disk failures and overlapping runs, and generated histories mix crashes with replies and torn mail.

| Proved | Where the proof stops, and tests take over |
|-|-|
| **Splitting.** The deliveries, put together, are the mailbox's bytes, apart from blank lines at its top. One is taken for a post only if it begins with `From ` and ends with a blank line. | That the cuts fall between messages, and which deliveries are complete. Tests cut a few sample deliveries at every byte. |
| **What a run commits loses and repeats nothing.** Each incomplete delivery or returned issue is in a file of its own, byte for byte. Each other delivery is either in one issue, or among the posts that are to stay, which keep their bytes and their order. | That every committed file then appears in the folder, under the right name, before its mail is removed. |
| **Issues that come back.** No message whose ID ends in `@digest.invalid` is taken for a post. | Reading that ID from a header, that every sent issue has one, and that no post is taken for an issue. |
| **Reading order.** A reply comes after each waiting post whose ID it names, in the same issue or one with a higher number, and isn't published while that post stays. The one exception is posts that answer each other in a circle, which share an issue. | Reading the IDs from a header, and the order of posts that don't answer each other. |
| **Conversations.** Posts are in one conversation exactly when shared IDs join them. A conversation that fits in an issue isn't split. A larger one's posts still follow each other, unless some go ahead with an urgent post. The rest are then grouped afresh. | That conversations go in the order that they began. |
| **Size and age.** No issue is empty, and only a single post or a circle makes one that's over `--max-size`. An issue is made only when it's due, and ends only where what's next doesn't fit. Urgent issues are always due, and aren't filled up with the other mail. The posts that stay wouldn't fill an issue, and none is overdue or dated over 26 hours ahead. | Reading a post's time of arrival. |
| **Urgent posts.** All that a run finds are in its first new issues, in their usual order. Any other post there is in a conversation that fits and has an urgent post, or is answered by an urgent post, directly or through others. The rest is planned as if it were all the mail, so with no urgent post the plan is the usual one. | Reading the address from a `From:` field, which decides whether a post is urgent. |
| **An issue's text.** After the contents list come its posts and no others, each once, in order, and unchanged but for the mailbox's `From ` line, closing line and `>` quoting. | The issue's header and contents list, and that a mail program reads it all back. |
| **Publishing.** Files are saved durably before they're committed. Only a committed file is given its name, and never over another file. One is discarded only if it's uncommitted, or is a second name for the published file. A new file's number is above every one of its kind in the folder's record. | That the folder's record reads back, and that numbers go on from the files in the folder. |
| **Clearing up.** A run that succeeds has looked for a killed run's leftovers. That removes only `.sending` and files whose names begin with two dots, so never the folder's record, a copy, or a staged or published file. | That it finds every leftover, and spares other programs' files. Tests kill a run at each file operation. |
| **Removal.** Whatever the mailbox holds, removing posts overwrites only bytes that were read or written for that removal, and cuts off only zeros. If those bytes are intact after a crash, the removal goes on, and keeps what has been appended. The mailbox is changed only after publishing has ended without an error. A step is recorded as done only once it's synced. A removal is given up only with `--abandon`, and only if the mailbox isn't as a crash could have left it. | What a crash or a power cut can leave on the disk, and what `--abandon` rescues. |
| **Locks.** A run gets the mailbox only after it has taken the flock and fcntl locks, and its dot locks if it uses them. | What the dot locks are named and which are stale, that it holds the locks to the end, that they keep delivery agents out, and that the folder's lock keeps other runs out. test/delivery_agents.py races the built program against agents of each kind, and kills it at random. |
| **What's to be sent.** An issue is committed along with a durable copy if sending is on. No other file is given a copy. Publishing discards a copy only if its issue is uncommitted. | That the copies are found again, that an uncommitted one is always discarded, and that Message-IDs differ. |
| **Sending.** A run sends only after it has finished with the mailbox. It hands over the unsent issues that it finds, lowest first, and leaves none out unless one fails or it's told to stop. The mailer's input is a file that already has the address lines and the whole copy. A run removes an unsent issue's copy only if the mailer exited with 0 or `--skip` names it, and in the first case it always tries to. | That the mailbox is unlocked by then, so that mail can be delivered while the mailer runs. Which addresses are allowed, the header lines, the mailer's arguments, stopping it, refusing a skip, and the output. test/sending.py runs real mailers. |

The mailbox is held in memory, a few times over. test/large.py drains 100,000 posts (50 MB) in about a second and 200 MB, or up to two seconds if some are urgent. Publishing and sending them, as some 700 issues, takes about 6 seconds with a mailer that does nothing.
