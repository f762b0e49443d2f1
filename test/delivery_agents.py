#!/usr/bin/env python3
"""Delivery agents use each kind of lock, while the built program runs and is killed at random.

Python's own mail parser then reads the issues.
"""
import email
import fcntl
import multiprocessing
import os
import random
import subprocess
import time
from pathlib import Path

AGENTS, POSTS_EACH = 3, 120


def body(name):
    return f"Report {name}.\n" + "Clear skies.\n" * 20


def deliver(mailbox, lock, data):
    # The file is opened before it's locked, so a mailbox that was replaced would lose this mail.
    with open(mailbox, "ab", buffering=0) as file:
        if lock == "fcntl":
            fcntl.lockf(file, fcntl.LOCK_EX)
        elif lock == "flock":
            fcntl.flock(file, fcntl.LOCK_EX)
        else:
            take_dot_lock(f"{mailbox}.lock")
        file.write(data[:150])
        time.sleep(0.001)  # A run that ignored the lock would see half a message.
        file.write(data[150:])
        if lock == "dot":
            os.remove(f"{mailbox}.lock")


def take_dot_lock(path):
    while True:
        try:
            return os.close(os.open(path, os.O_CREAT | os.O_EXCL))
        except FileExistsError:
            time.sleep(0.002)


def agent(mailbox, lock, sender):
    for number in range(POSTS_EACH):
        name = f"{sender}.{number}"
        header = f"Message-ID: <{name}@club>\nSubject: {name}\n"
        if number % 4:
            header += f"In-Reply-To: <{sender}.{number - 1}@club>\n"
        deliver(mailbox, lock, f"From a@club {time.asctime()}\n{header}\n{body(name)}\n".encode())
        time.sleep(random.uniform(0, 0.04))


def check(lock):
    mailbox, folder = Path(lock), Path(f"{lock}-issues")
    mailbox.touch()
    command = [os.environ["PROGRAM"], mailbox, folder, "--max-size", "2K"]
    agents = [
        multiprocessing.Process(target=agent, args=(mailbox, lock, sender), daemon=True)
        for sender in range(AGENTS)
    ]
    for process in agents:
        process.start()

    deadline = time.monotonic() + 60
    while any(process.is_alive() for process in agents):
        assert time.monotonic() < deadline, "the agents are stuck"
        run = subprocess.Popen(command, stdout=subprocess.DEVNULL)
        if random.random() < 0.95:  # Some runs have to finish, to clear a killed run's dot lock.
            time.sleep(random.uniform(0, random.choice([0.01, 0.05])))
            run.kill()
        assert run.wait() in (0, -9)
    assert all(process.exitcode == 0 for process in agents)
    subprocess.run(command + ["--max-age", "0s"], check=True, stdout=subprocess.DEVNULL)

    seen = []
    names = sorted(path.name for path in folder.glob("[!.]*"))
    assert names == [f"issue-{number:04}.eml" for number in range(1, len(names) + 1)], names
    for name in names:
        contents, digest = email.message_from_bytes((folder / name).read_bytes()).get_payload()
        for part in digest.get_payload():
            post = part.get_payload(0)
            assert post.get_payload() == body(post["Subject"])
            assert post["Subject"] in contents.get_payload()
            assert post["In-Reply-To"] is None or post["In-Reply-To"] in seen
            seen.append(post["Message-ID"])
    assert len(seen) == len(set(seen)) == AGENTS * POSTS_EACH, f"{lock}: {len(seen)} posts"
    assert mailbox.read_bytes() == b""


if __name__ == "__main__":
    for lock in ["fcntl", "flock", "dot"]:
        check(lock)
