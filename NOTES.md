# Notes

## Open questions
- **How is a half-delivered message recognized?** A mailbox file doesn't record it, so the program goes by what a delivery leaves when it finishes (README.md, "Incomplete deliveries"). Plain text that's cut exactly at a paragraph break looks whole, and is published as it stands.
- **Is a header with nothing after its blank line a whole message?** It's taken to be cut off, and is set aside. A message with an empty body needs the mailbox's own closing blank line as well.
- **What if posts answer each other in a circle?** One of them has to come first, so they all go in the same issue, whatever its size.

## Rules that must always hold
1. Every complete message appears in exactly one issue, even across a crash or a power cut.
2. I never read a reply before a waiting message that it answers.
3. A half-delivered message is set aside byte for byte, and doesn't take the mail around it along.
4. Mail that arrives after a crash is never removed by the recovery.
5. Mail that's delivered under a lock while the program runs isn't lost.
6. A conversation that fits in one issue isn't split, and no post is left waiting once it's overdue.
7. An issue appears whole or not at all, and its number is never used again.
