#!/usr/bin/env python3
"""Converts a large mailbox with the built program, which is killed again and again on the way.

Between runs, the test acts as a mail program, and moves the new files to cur. The optional argument
is the number of messages.
"""
import hashlib
import os
import random
import re
import subprocess
import sys
import time

COMMAND = [os.environ["PROGRAM"], "in", "out"]
MESSAGES = int(sys.argv[1]) if len(sys.argv) > 1 else 20_000
SEPARATOR = b"From ann@example.org Thu Jan  2 03:04:05 2020\n"
GMAIL_SEPARATOR = b"From 1650000000000000001@xxx Mon Jan 06 12:00:00 +0000 2020\n"
LINE = b"x" * 75 + b"\n"
FLAGS = [
    (b"", ""),
    (b"Status: RO\n", "S"),
    (b"X-Status: TAF\nStatus: R\n", "DFRS"),
    (b"X-Mozilla-Status: 1001\n", "PS"),
]
LABELS = [(b"Inbox,Unread", ""), (b"Archived,Opened", "S"), (b"Trash,Starred", "FST")]
rng = random.Random(1)


def write_mailbox():
    """Returns the letters and the hash that each message's file should have."""
    expected = []
    with open("in", "wb") as mailbox:
        mailbox.write(SEPARATOR + b"X-IMAP: 1578 0000000003\n")
        mailbox.write(b"Subject: DON'T DELETE THIS MESSAGE\n\nNot mail.\n\n")
        for number in range(MESSAGES):
            fields, letters = rng.choice(FLAGS)
            # One message is over the 256 MiB that the mbox reader would allow by default.
            lines = 3_700_000 if number == MESSAGES - 2 else rng.randrange(200)
            message = b"Subject: %d\n\n" % number + LINE * lines
            # These lines only look like separators, and one message has 200,000 of them.
            message += b"From - Bob\n" * (200_000 if number == MESSAGES - 3 else rng.randrange(3))
            separator = SEPARATOR
            if number % 3 == 0:
                labels, label_letters = rng.choice(LABELS)
                separator = GMAIL_SEPARATOR
                message = b"X-Gmail-Labels: %s\n" % labels + message
                letters = "".join(sorted(label_letters + ("P" if "P" in letters else "")))
            mailbox.write(separator + fields + message + b"\n")
            expected.append((letters, hashlib.md5(message).digest()))
    return expected


def files_in(*folders):
    paths = [f"out/{folder}" for folder in folders]
    return [entry for path in paths if os.path.isdir(path) for entry in os.scandir(path)]


def kill_as_files_arrive():
    """Returns false if the program finished first."""
    process = subprocess.Popen(COMMAND, stdout=subprocess.DEVNULL)
    goal = rng.randrange(1, MESSAGES // 15)
    while process.poll() is None and len(files_in("new")) < goal:
        time.sleep(0.001)
    process.kill()
    assert process.wait() in (0, -9), process.returncode
    return process.returncode != 0


expected = write_mailbox()
kills = 0
while kills < 6 and kill_as_files_arrive():
    kills += 1
    for entry in files_in("new"):
        os.rename(entry.path, f"out/cur/{entry.name}")
assert kills > 0

remaining = MESSAGES - len(files_in("new", "cur"))
assert subprocess.check_output(COMMAND, text=True).split()[0] == f"{remaining:,}"

found = []
for entry in sorted(files_in("new", "cur"), key=lambda entry: entry.name):
    letters = re.fullmatch(r"\d+\.P\d+R[0-9a-f]+Q\d+\.[^:]+:2,([A-Z]*)", entry.name)[1]
    with open(entry.path, "rb") as file:
        found.append((letters, hashlib.md5(file.read()).digest()))
assert found == expected
assert not files_in("tmp")
