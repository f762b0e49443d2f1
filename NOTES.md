# Notes

## Open questions
- **How is a half-delivered message recognized?** A mailbox file doesn't record it, so the program goes by what a delivery leaves when it finishes (README.md, "Incomplete deliveries"). These rare cases break rule 1 or 3, and look just like their opposites. Only a mailer that records each message's length could settle them.
  - Plain text that's cut at a paragraph break, or just after one where it reads like the start of `From `, looks whole, and is published up to the break.
  - A delivery that's cut just after the `>` at the start of a line makes the next `From ` line look quoted. The two are published as one post, or set aside as one if a Content-Length or a boundary shows the cut. So it is with any cut in mid-line, if the next `From ` line has no date.
  - A whole message with a line that ends in a dated `From ` line, and a header field on the next line, looks like two deliveries. Its first part is set aside, and the rest is published. Pasting a message's source with a space before its `From ` does this.
  - A delivery that a power cut left with zeros in it, but with its end, is published. If the zeros cover its `From ` line, it's the tail of the post before.
- **Which mailer writes the mailbox?** The program takes it to quote as mboxrd does, and to write `From SENDER DATE` with a date such as `Tue Jan  5 21:30:00 2027`, or with none.
  - If it leaves `>From ` as it is (mboxo), such a line loses a `>` in the issue.
  - If it quotes nothing and relies on Content-Length (mboxcl2), a message with a dated `From ` line in its body is split there.
  - A `From ` line of another form, such as one with `ann at club` or `Tue, 5 Jan 2027`, is taken for text, so its message is published as the tail of the post before.
- **Should a multipart that isn't properly closed be published?** It's set aside even if its sender wrote it so, or if its boundary has a non-ASCII byte, an encoded word or a trailing space and so isn't found.
- **Should a folder be able to give up on a mailbox that has moved?** If it's moved between a crash and the recovery, every run fails until it's back under its old name.
- **Is a header with nothing after its blank line a whole message?** It's taken to be cut off, and is set aside. A message with an empty body needs the mailbox's own closing blank line as well.
- **What if posts answer each other in a circle?** One of them has to come first, so they all go in the same issue, whatever its size. That's the one exception to rule 2.

## Rules that must always hold
1. Every complete message appears in exactly one issue, even across a crash or a power cut.
2. I never read a reply before a waiting message that it answers.
3. A half-delivered message is set aside byte for byte, and doesn't take the mail around it along.
4. Mail that arrives after a crash is never removed by the recovery.
5. Mail that's delivered under a lock while the program runs isn't lost.
6. A conversation that fits in one issue isn't split, and no post is left waiting once it's overdue.
7. An issue appears whole or not at all, and its number is never used again.

## Other rules
- A post answers every ID in its In-Reply-To and References, compared exactly. An address in angle brackets there counts as an ID. Subjects don't link posts.
- An ID may be encoded (RFC 2047), and isn't read from a comment in `( )`. It needs no angle brackets if it has an `@` or is alone in its field, except where the field has both ordinary words and a bracketed ID.
- A reply doesn't wait for a message that hasn't arrived, or that was set aside.
- Quoted `From ` lines just above a message's header are passed over, and published with it.
- Two deliveries of one message are two posts, and a reply follows both.
- A post's age comes from its `From ` line, in local time unless that names a zone. With no valid time, or one over 26 hours ahead, it's due at once.
- In an issue, a line that begins with `>From `, or with more `>`, loses one `>` (mboxrd). Posts keep all their header fields.
- The contents list shortens a subject or a name to 300 bytes.
- Numbers go on from the highest that was ever used or is in the folder, so a file named issue-0041.eml makes the next issue 42. A run that would need a number above 2^63 - 1 fails, and removes nothing.
- Blank lines at the top of the mailbox are dropped. So are zeros that a second power cut leaves exactly where a run's own filler was.
- A missing mailbox is an error. So is a file with no delivery in it, which is left alone unless it has only zeros and cut-off `From ` lines.
- Another program's MAILBOX.lock is broken once it's 20 minutes old, and one of this program's as soon as its run has died.
- After SIGTERM, SIGINT or SIGHUP, a run that has the locks gets a minute to finish.
- A folder with an interrupted run refuses any other mailbox, even with `--abandon`. Always use the same folder for a mailbox, since its recovery is kept there.
