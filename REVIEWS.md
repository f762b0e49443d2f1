# Reviews

## 2027-01-07, of commit 7a87058
Three bugs, each on rare input. None destroys any bytes.

### Bugs, worst first
Each example runs in an empty folder, with the built program as `digest`.

**1. A delivery that's cut just after `X-Mailbox-Line: ` swallows the next message.**
```sh
F='From a@x Tue Jan  5 10:00:00 2027'
printf "$F\nReturn-Path: <a@x>\nX-Mailbox-Line: " > club
printf "$F\nSubject: B\n\nwhole\n\n" >> club
digest club issues
```
- Right: the first delivery is set aside, and B is published by itself. SPEC.md and rule 3 call for that, and README.md's "Limits" doesn't list this cut. A cut one byte earlier gets that answer.
- Seen: `published issue-0001.eml (1 post)`, with nothing set aside. The post is the broken header, B's `From ` line and B, run together.

**2. A cut multipart is published if its text mentions its closing boundary.** This one quotes another post's source, and is cut just before its picture.
```sh
printf '%s\n' 'From a@x Tue Jan  5 10:00:00 2027' 'Subject: A' \
  'Content-Type: multipart/mixed; boundary="=-=-="' '' \
  '--=-=-=' '' '> --=-=-=--' '' '--=-=-=' 'Content-Type: image/png' '' > club
digest club issues
```
- Right: it's set aside. README.md says that a complete multipart has its closing boundary, and text in the middle of a line isn't a boundary (RFC 2046). With `> hi` for the quoted line, it is set aside.
- Seen: `published issue-0001.eml (1 post)`, with no warning.

**3. `--urgent` goes by the wrong address in some malformed `From:` fields.**
```sh
printf 'From a@x %s\nFrom: %s\n\nOff tonight.\n\n' "$(date '+%a %b %e %T %Y')" \
  'Ann Lee; Secretary <u@x>' > club
digest club issues --urgent u@x
```
The ticket and README.md say that the field's first address counts, and that the display name doesn't. `Ann Lee, Secretary <u@x>`, which is just as malformed, is read rightly.

| `From:` | Right | Seen |
|-|-|-|
| `Ann Lee; Secretary <u@x>` | Published | `1 post waiting` |
| `<u@x> via <list@x>` | Published | `1 post waiting` |
| `<bob@x> on behalf of <u@x>` | Left waiting | Published, and listed as by "on behalf of" |

### For the owner to decide
I saw each of these. They may be deliberate, but could hurt a user.
- **A notice with only a subject** is set aside if the mailer writes one blank line after its header and not two. The run exits with 0, and the members never get it. This limit was accepted before `--urgent` existed.
- **A notice that follows a delivery cut just after a line's `>`** becomes that post's tail, so it waits with it. This limit is older than `--urgent` too.
- **A notice takes its conversation along** (the open question in NOTES.md). All replies to one digest issue are one conversation, so a notice that's written as such a reply went out third, behind two fresh reports on other subjects.
- **A refused issue holds up a notice,** and **anyone can forge** an urgent `From:`.
- **A digest can loop.** If `--from` is also an `--urgent` address, and the sent issue is delivered back to the mailbox, every run sends the members a new issue that holds the last one.
- **A wrong file is emptied if it quotes a delivery.** A copy of README.md, named as the mailbox, became an issue and two set-aside files.
- **`CST` and `PST` in a `From ` line always mean the US zones,** even where they're the local zone's name. With `TZ=Asia/Shanghai` a post waits 14 hours too long, and with `Asia/Manila` 16.
- **Other limits that were accepted earlier** still behave as README.md says: a cut at a paragraph break, zeros over a `From ` line, pasted source, a non-ASCII boundary, mboxcl2, another form of `From ` line, a mailbox that's moved after a crash, and an issue sent twice after a failure.

### What else was tried, with no bug found
- 228 runs with a kill, a full disk or an I/O error injected at one file system call, each followed by new mail and a recovery with sending on or off. Every delivery was there exactly once.
- 1,500 random mailboxes with replies, urgent posts, cut deliveries and sizes at the limit, read back by Python's mail parser.
- Some 100 forms of `From:`, dates from year 0 to 9999, 11 time zones, extreme option values and odd file names.
- Six runs at once through a link while the mailbox was replaced, and `--abandon` on a mailbox that was replaced after a crash.
- Mailers that fail, time out with helpers running, or leave a process behind.
- 100,000 posts in one chain or with one ID, a 150 MB post, 100 MB of zeros, 5,000 issues, and very large headers. None took over 3 seconds.
