# Reviews

## 2027-01-07, of commit 7a87058
Three bugs, each on rare input. None destroys any bytes.

### Bugs, worst first
Each example runs in an empty folder, with the built program as `digest`.

**1. A delivery that's cut just after `X-Mailbox-Line: ` swallows the next message.**
```sh
F='From a@x Tue Jan  5 10:00:00 2027'
printf "$F\nReturn-Path: <a@x>\nX-Mailbox-Line: " > club
printf "$F\nSubject: B\n\nwhole\n\n" >> club
digest club issues
```
- Right: the first delivery is set aside, and B is published by itself. SPEC.md and rule 3 call for that, and README.md's "Limits" doesn't list this cut. A cut one byte earlier gets that answer.
- Seen: `published issue-0001.eml (1 post)`, with nothing set aside. The post is the broken header, B's `From ` line and B, run together.

**2. A cut multipart is published if its text mentions its closing boundary.** This one quotes another post's source, and is cut just before its picture.
```sh
printf '%s\n' 'From a@x Tue Jan  5 10:00:00 2027' 'Subject: A' \
  'Content-Type: multipart/mixed; boundary="=-=-="' '' \
  '--=-=-=' '' '> --=-=-=--' '' '--=-=-=' 'Content-Type: image/png' '' > club
digest club issues
```
- Right: it's set aside. README.md says that a complete multipart has its closing boundary, and text in the middle of a line isn't a boundary (RFC 2046). With `> hi` for the quoted line, it is set aside.
- Seen: `published issue-0001.eml (1 post)`, with no warning.

**3. `--urgent` goes by the wrong address in some malformed `From:` fields.**
```sh
printf 'From a@x %s\nFrom: %s\n\nOff tonight.\n\n' "$(date '+%a %b %e %T %Y')" \
  'Ann Lee; Secretary <u@x>' > club
digest club issues --urgent u@x
```
The ticket and README.md say that the field's first address counts, and that the display name doesn't. `Ann Lee, Secretary <u@x>`, which is just as malformed, is read rightly.

| `From:` | Right | Seen |
|-|-|-|
| `Ann Lee; Secretary <u@x>` | Published | `1 post waiting` |
| `<u@x> via <list@x>` | Published | `1 post waiting` |
| `<bob@x> on behalf of <u@x>` | Left waiting | Published, and listed as by "on behalf of" |

### For the owner to decide
I saw each of these. They may be deliberate, but could hurt a user.
- **A notice with only a subject** is set aside if the mailer writes one blank line after its header and not two. The run exits with 0, and the members never get it. This limit was accepted before `--urgent` existed.
- **A notice that follows a delivery cut just after a line's `>`** becomes that post's tail, so it waits with it. This limit is older than `--urgent` too.
- **A notice takes its conversation along** (the open question in NOTES.md). All replies to one digest issue are one conversation, so a notice that's written as such a reply went out third, behind two fresh reports on other subjects.
- **A refused issue holds up a notice,** and **anyone can forge** an urgent `From:`.
- **A digest can loop.** If `--from` is also an `--urgent` address, and the sent issue is delivered back to the mailbox, every run sends the members a new issue that holds the last one.
- **A wrong file is emptied if it quotes a delivery.** A copy of README.md, named as the mailbox, became an issue and two set-aside files.
- **`CST` and `PST` in a `From ` line always mean the US zones,** even where they're the local zone's name. With `TZ=Asia/Shanghai` a post waits 14 hours too long, and with `Asia/Manila` 16.
- **Other limits that were accepted earlier** still behave as README.md says: a cut at a paragraph break, zeros over a `From ` line, pasted source, a non-ASCII boundary, mboxcl2, another form of `From ` line, a mailbox that's moved after a crash, and an issue sent twice after a failure.

### What else was tried, with no bug found
- 228 runs with a kill, a full disk or an I/O error injected at one file system call, each followed by new mail and a recovery with sending on or off. Every delivery was there exactly once.
- 1,500 random mailboxes with replies, urgent posts, cut deliveries and sizes at the limit, read back by Python's mail parser.
- Some 100 forms of `From:`, dates from year 0 to 9999, 11 time zones, extreme option values and odd file names.
- Six runs at once through a link while the mailbox was replaced, and `--abandon` on a mailbox that was replaced after a crash.
- Mailers that fail, time out with helpers running, or leave a process behind.
- 100,000 posts in one chain or with one ID, a 150 MB post, 100 MB of zeros, 5,000 issues, and very large headers. None took over 3 seconds.

## 2027-01-07, a second review, of commit 164bdcd
The code hasn't changed since the review above, so its bugs are still open. Here are five more, each on rare input. The first loses part of a line for good.

### Bugs, worst first
Each example runs in an empty folder, with the built program as `digest`, after this line:
```sh
F="From a@x $(date '+%a %b %e %T %Y')"
```

**1. Prose that only resembles a `From ` line cuts a whole notice in two, and is lost.**
```sh
printf '%s\n' "$F" 'From: u@x' 'Subject: Star party moved' '' \
  'When: From dusk Sat Jan 9 18:30 until 2300' 'Where: Hill Farm' '' 'Bring a coat.' '' > club
digest club issues --urgent u@x
```
- Right: it's published whole (rule 1), as it is with `until 23:00`. README.md's "Limits" excepts a line that ends in a dated `From ` line, but `Sat Jan 9 18:30 until 2300` isn't a date of the form that it gives.
- Seen: the notice is set aside up to `When: `. The issue has a post with no subject or sender, whose text is just `Bring a coat.` `Where: Hill Farm` has become its header. `From dusk Sat Jan 9 18:30 until 2300` is in neither file, and is gone from the mailbox.

**2. A header isn't read if the `From ` line above it is quoted twice.** That's how an mboxrd mailer stores a forwarded message that already began with `>From `.
```sh
printf '%s\n' "$F" ">>$F" 'From: u@x' 'Subject: Re: Saturn' 'In-Reply-To: <1@x>' '' 'Titan too.' '' \
  "$F" 'Subject: Saturn' 'Message-ID: <1@x>' '' 'Rings.' '' > club
digest club issues --urgent u@x
digest club issues --max-age 0s
```
- Right: the first run publishes Saturn and then the urgent reply, as it does with one `>`. NOTES.md says that quoted `From ` lines above a header are passed over, and rules 2 and 12 apply.
- Seen: the first run says `2 posts waiting`. The second puts the reply before what it answers, and lists it as `(no subject) (unknown)`. Such a message is also published when it's far short of its Content-Length.

**3. A cut delivery swallows the next message if that one's first field has an unusual name.**
```sh
printf "$F\nSubject: A\n\nThe seeing wa" > club
printf "$F\nX-Spam+Score: 0\nSubject: B\n\nwhole\n\n" >> club
digest club issues --max-age 0s
```
- Right: A is set aside and B is published, as with `X-Spam-Score`. The name is valid (RFC 5322), and README.md says that the next message is found "so long as its `From ` line has a date".
- Seen: `published issue-0001.eml (1 post)`, with nothing set aside and B as the tail of A. It's the same if B begins with `1-Id: x`, with the older form `Received : x`, or with bug 2's `>>From ` line.

**4. A cut multipart is published if it's inside a message of type `message/rfc822`,** as when a post is forwarded whole. This one is cut just before its picture.
```sh
printf '%s\n' "$F" 'Subject: Fwd: M42' 'Content-Type: message/rfc822' '' 'Subject: M42' \
  'Content-Type: multipart/mixed; boundary=b' '' '--b' 'Content-Type: image/png' '' > club
digest club issues --max-age 0s
```
- Right: it's set aside, as it is without the wrapper. README.md says that a multipart has to have its closing boundary, and the cut that "Limits" excepts is in plain text.
- Seen: `published issue-0001.eml (1 post)`, with no warning.

**5. A FOLDER that ends in `/.` is refused.**
```sh
printf "$F\nSubject: A\n\nwhole\n\n" > club; mkdir issues
digest club issues/. --max-age 0s
```
- Right: it's published, as with `issues/`, `issues/./` or `.`, since the path names an ordinary folder.
- Seen: exit 1, with `"(an invalid path, such as one with a name that's empty, . or .., or contains a slash)": the path or the operation is invalid`, which doesn't say which path.

### For the owner to decide
I saw each of these. They may be deliberate, but could hurt a user.
- **The accepted limit behind bug 1 loses text too.** With a real date, as in `When: From dusk Sat Jan 9 18:30 2027`, "Limits" says that the rest of the message is published, but the rest of that line is dropped.
- **A short footer gets a whole post set aside** if its sender's Content-Length counted CR LF. With 50 lines, adding 1 to 49 bytes on the way gives "it's shorter than its Content-Length", though it's longer as it was sent. With 50 or more it's published. "Limits" doesn't list this.
- **A digest can loop without `--urgent`.** If a full issue is delivered back to the mailbox, it's due at once by its size, so every run sends the members a new issue that holds the last one.
- **Replacing FOLDER while the mailer runs** leaves the sent issue unsent in the old folder, and the run exits with 0. A later run on the old folder sends it again.
- **What a mail reader leaves in the mailbox goes to the members:** a post that's marked as deleted (`X-Status: D`), and an IMAP server's "FOLDER INTERNAL DATA" message. So does a post's `Bcc:` field.
- **Two exit codes aren't as README.md gives them.** An unknown `TZ` gives 2, not 1. A run that did its work but can't write its report, as to a log on a full disk, gives 101.

### What else was tried, with no bug found
- 400 histories with 2,176 kills in all, many during the recovery from an earlier kill, with whole and cut mail appended in between and sending on. Each post was published once, each cut was set aside intact, each issue was sent, and no stray file was left.
- A 2.3 GB mailbox, killed while it was being rewritten and then recovered (10 seconds and 6.8 GB), and a crash of the version before sending, recovered by this one.
- 50,000 cut deliveries (19 seconds), 20,000 issues made and sent (33 seconds), and 3,000 issues that were moved away the moment they appeared.
- Some 280 repetitive 400 KB header fields meant to be slow, and 3,000 mailboxes of scrambled headers. None was slow or panicked.
- 150 mailboxes of threaded MIME mail that Python wrote and read back, some 30 ways to write a boundary, and subjects in other scripts and charsets.
- Mailers that stop themselves, signal their group or parent, or read nothing. Runs with closed streams or SIGCHLD ignored.
- Some 40 spellings of the two paths, with links and `..`, names that aren't UTF-8, dot locks that are links or folders, and a `.state` that's cut short.
