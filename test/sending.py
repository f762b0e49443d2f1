#!/usr/bin/env python3
"""The built program sends through real mailers, which are slow, stuck or outlive it."""
import email
import os
import random
import subprocess
import time
from pathlib import Path

ADDRESSES = ["--from", "digest@club", "--to", "+members@club"]


def deliver(body="Clear skies.\n"):
    with open("club", "a") as mailbox:
        mailbox.write(f"From a@club Tue Jan  5 21:30:00 2021\nSubject: Saturn\n\n{body}\n")


def start(script, *options):
    Path("mailer").write_text(f"#!/bin/sh\n{script}\n")
    Path("mailer").chmod(0o755)
    return start_again(*options)


def start_again(*options):
    command = [os.environ["PROGRAM"], "club", "issues", "--mailer", "./mailer", *ADDRESSES]
    return subprocess.Popen([*command, *options], stdout=subprocess.DEVNULL)


def wait_until(condition):
    deadline = time.monotonic() + 20
    while not condition():
        assert time.monotonic() < deadline
        time.sleep(0.01)


def is_running(pid):
    try:
        return Path(f"/proc/{pid}/stat").read_text().rpartition(") ")[2][0] != "Z"
    except (FileNotFoundError, ProcessLookupError):
        return False


def expect_issue(message, number):
    sender, recipient, message_id, issue = message.split(b"\n", 3)
    assert (sender, recipient) == (b"From: digest@club", b"To: +members@club")
    assert message_id.startswith(b"Message-ID: <")
    assert issue == Path(f"issues/issue-{number:04}.eml").read_bytes()


def expect_no_copies():
    assert [path.name for path in Path("issues").glob(".*")] == [".state"]


def helper_of_a_mailer_that_succeeded_runs_on():
    deliver()
    wait_for_go = "for _ in $(seq 400); do test -e go && break; sleep 0.05; done"
    script = f'echo "$@" > words; exec 3<&0; ({wait_for_go}; cat <&3 > part; mv part taken) &'
    assert start(script).wait() == 0
    assert Path("words").read_text() == "-i -f digest@club -- +members@club\n"

    # It holds no lock, and its input isn't replaced by the next issue.
    deliver("Clouds.\n")
    assert start("", "--wait", "0s").wait() == 0
    Path("go").touch()
    wait_until(Path("taken").exists)
    expect_issue(Path("taken").read_bytes(), 1)


def stuck_mailer_is_stopped_with_its_helpers():
    deliver()
    script = "trap 'exit 0' TERM; setsid sleep 60 & echo $! > helper; wait"
    assert start(script, "--send-wait", "2s").wait(timeout=20) == 75
    wait_until(lambda: not is_running(Path("helper").read_text().strip()))
    assert start("kill -9 $$").wait() == 75
    assert start("cat > taken").wait() == 0
    expect_issue(Path("taken").read_bytes(), 1)


def input_outlasts_a_killed_run():
    deliver("Clear skies.\n" * 100_000)  # This is far more than a pipe holds.
    run = start("echo $$ > part; mv part pid; sleep 60")
    wait_until(Path("pid").exists)
    pid = Path("pid").read_text().strip()
    with open(f"/proc/{pid}/fd/0", "rb") as survivor:
        run.kill()
        run.wait()
        wait_until(lambda: not is_running(pid))
        assert start("cat > taken").wait() == 0
        assert survivor.read() == Path("taken").read_bytes()
    expect_issue(Path("taken").read_bytes(), 1)


def mailer_can_take_each_lock_and_deliver():
    deliver()
    script = """exec python3 -c '
import fcntl, os
with open("club", "a") as mailbox, open("club.lock", "x"):
    fcntl.flock(mailbox, fcntl.LOCK_EX | fcntl.LOCK_NB)
    fcntl.lockf(mailbox, fcntl.LOCK_EX | fcntl.LOCK_NB)
    mailbox.write("From a@club\\n\\nThanks.\\n\\n")
os.remove("club.lock")'"""
    assert start(script).wait() == 0
    assert Path("club").read_text() == "From a@club\n\nThanks.\n\n"


def overlapping_runs_are_killed_at_random():
    count, kills = 60, 0
    for _ in range(count):
        deliver()
    Path("taken").mkdir()
    assert start("exit 1", "--max-size", "1").wait() == 75
    runs = [start("cat > $$.part && mv $$.part taken/$(date +%s%N) && sleep 0.005")]
    for _ in range(150):
        runs.append(start_again())
        time.sleep(random.uniform(0, 0.03))
        oldest = runs.pop(0)
        oldest.kill()
        assert oldest.wait() in (0, -9)
        kills += oldest.returncode == -9
    assert runs[0].wait() == 0 and start_again().wait() == 0

    messages = [path.read_bytes() for path in sorted(Path("taken").iterdir())]
    numbers = [int(email.message_from_bytes(text)["Subject"].split()[-1]) for text in messages]
    assert list(dict.fromkeys(numbers)) == list(range(1, count + 1)), numbers
    assert len(messages) <= count + kills and len(set(messages)) == count
    for message, number in zip(messages, numbers):
        expect_issue(message, number)


for check in [
    helper_of_a_mailer_that_succeeded_runs_on,
    stuck_mailer_is_stopped_with_its_helpers,
    input_outlasts_a_killed_run,
    mailer_can_take_each_lock_and_deliver,
    overlapping_runs_are_killed_at_random,
]:
    os.mkdir(check.__name__)
    os.chdir(check.__name__)
    check()
    expect_no_copies()
    os.chdir("..")
