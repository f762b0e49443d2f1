# Notes

## Open questions
None.

## Rules that must always hold
1. Every complete message, other than an issue that came back, appears in exactly one issue, even across a crash or a power cut. README.md, "Limits", has the exceptions to this and to rule 3.
2. A reply never comes before a waiting message that it answers, unless they answer each other in a circle.
3. A half-delivered message is set aside byte for byte, and doesn't take the mail around it along.
4. Mail that arrives after a crash is never removed by the recovery.
5. Mail that's delivered under a lock while the program runs isn't lost. It can be delivered while the mailer runs, even by that mailer.
6. A conversation that fits in one issue isn't split, and no post is left waiting once it's overdue.
7. An issue appears whole or not at all, and its number is never used again.
8. Every unsent issue goes to the mailer, in order, until it's taken or skipped, across crashes, power cuts and overlapping runs. It's never sent again, except the one that was being handed over when a run or its disk failed.
9. The mailer never takes part of an issue for the whole, even if the run is killed.
10. Only an issue that was made with sending on is ever sent, and no hidden copy of it remains once it's sent or skipped.
11. A run that succeeds publishes every urgent post that it found, ahead of the other mail. They share their issues only with the posts that rules 2 and 6 call for.
12. An issue that comes back with its Message-ID is kept intact, and never published or sent again.
13. Once a run has succeeded, nothing half saved is left in the folder. Files that the program didn't make stay.

## Other rules
### Reading mail
- A message's own ID is the first in its Message-ID fields, and it answers every ID in its In-Reply-To and References, compared exactly. Subjects don't link posts. An ID may be encoded (RFC 2047), and isn't read from a comment in `( )`. An address in angle brackets counts as one. It needs no brackets if it has an `@` or is alone in its field, except where the field has both ordinary words and a bracketed ID.
- `From ` lines just above a message's header that are quoted with any number of `>` are passed over, and published with it.
- In a date in mid-line, a zone is an offset such as `-0500`, or is spelled as zones are: three or four capitals that end in T, five that end in ST or DT, or one of a few others such as UTC and MSK. So `NEXT` passes for one, and `UNTIL` doesn't.
- A post's age comes from its `From ` line, in local time unless that names a zone. With no valid time, or one over 26 hours ahead, it's due at once.
- An address whose `<` is never closed doesn't make a post urgent.
- Blank lines at the top of the mailbox are dropped. So are zeros that a second power cut leaves exactly where a run's own filler was.
- A missing mailbox is an error. So is a file with no delivery in it, which is left alone unless it has only zeros and cut-off `From ` lines.

### Issues
- A reply doesn't wait for a message that hasn't arrived, or that was set aside.
- Two deliveries of one message are two posts, and a reply follows both.
- In an issue, a line that begins with `>From `, or with more `>`, loses one `>` (mboxrd).
- The contents list shortens a subject or a name to 300 bytes.
- Numbers go on from the highest that was ever used or is in the folder, so a file named issue-0041.eml makes the next issue 42. A run that would need a number above 2^63 - 1 fails, and removes nothing.
- An issue's Message-ID is random, and ends in `@digest.invalid`, so that it doesn't depend on `--from`. That ending marks an issue that came back only if it's in lower case.

### Runs
- `--skip` may be repeated, as `--urgent` may. Any other option that's repeated, even `--to`, has its last value.
- Another program's MAILBOX.lock is broken once it's 20 minutes old. A killed run's, whole or half saved, is cleared up by the next run that doesn't have `--no-dot-lock`.
- After SIGTERM, SIGINT or SIGHUP, a run that has the locks gets a minute to finish. That includes a mailer that's running, but it starts no other.
- A folder with an interrupted run refuses any other mailbox, even with `--abandon`. Always use the same folder for a mailbox, since its recovery is kept there.
- A run that fails before it's done with the mailbox skips nothing, so the same command can be tried again.
- A run that fails still counts the unsent issues, unless it never opened the folder or its `--skip` was refused.

### The mailer
- A mailer that outlasts `--send-wait` gets SIGTERM, and a second later SIGKILL, with all that it started. It hasn't taken the issue, even if it then exits with 0. What a mailer leaves running when it exits by itself is left alone.
- The mailer has no terminal, so it can't ask for a password.
