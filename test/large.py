#!/usr/bin/env python3
"""Drains mailboxes far larger than a club's, in the shapes that could make a run slow."""
import os
import subprocess
import time
from pathlib import Path

SEPARATOR = "From a@club Tue Jan  5 21:30:00 2021\n"


def post(own, answered, body="Clear skies.\n" * 30):
    return f"{SEPARATOR}Message-ID: <{own}@club>\nIn-Reply-To: <{answered}@club>\n\n{body}\n"


def urgent(text):
    return text.replace(SEPARATOR, f"{SEPARATOR}From: notices@club\n")


def drain(name, posts, options=()):
    mailbox, folder = Path(name), Path(f"{name}-issues")
    mailbox.write_text("".join(posts))
    started = time.monotonic()
    command = [os.environ["PROGRAM"], mailbox, folder, *options]
    subprocess.run(command, check=True, stdout=subprocess.DEVNULL, timeout=120)
    print(f"{name}: {time.monotonic() - started:.1f} s")
    published = sum(path.read_bytes().count(b"\nMessage-ID:") for path in folder.glob("issue-*"))
    assert published == len(posts) and mailbox.stat().st_size == 0
    assert [path.name for path in folder.glob(".*")] == [".state"]


COUNT = 100_000
PIECES = ['From "', 'From ""', 'From \\"', "From ", "From \\", "From  x", "From a Tue Jan 5 1:30 2021 remote "]
drain("backward-chain", [post(number, number + 1) for number in range(COUNT)])
drain("one-circle", [post(number, (number + 1) % COUNT) for number in range(COUNT)])
drain("one-id", [post(0, 0)] * COUNT)
drain("attachment", [post(0, 1, ("F" * 76 + "\n") * 600_000)])
drain("long-lines", [post(0, 1, f"x{piece * 500_000}\n") for piece in PIECES])
WRAPPER = "Content-Type: message/rfc822\n"
drain("forwards", [post(0, 1, f"{WRAPPER}\n" * 1_000_000).replace("\n\n", f"\n{WRAPPER}\n", 1)])

SENDING = ["--mailer", "true", "--from", "digest@club", "--to", "members@club"]
drain("many-sent", [post(number, number) for number in range(COUNT)], SENDING)
drain("attachment-sent", [post(0, 1, ("F" * 76 + "\n") * 600_000)], SENDING)

# Each post of the chain answers the next, so its first takes all the others along, and its last none.
URGENT = ["--urgent", "notices@club"]
chain = [post(number, number + 1) for number in range(COUNT)]
drain("urgent-chain", [urgent(chain[0]), *chain[1:]], [*URGENT, "--max-age", "876000h"])
drain("urgent-one-id", [urgent(post(0, 0))] * COUNT, [*URGENT, "--max-age", "876000h"])
drain("one-urgent", [*chain[:-1], urgent(chain[-1])], URGENT)
