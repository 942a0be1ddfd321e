#!/usr/bin/env python3
"""Converts messages with headers of several megabytes, each of which should take about a second.

Work that grows with the square of a header's size would take minutes.
"""
import os
import subprocess

REPEATS = 600_000
SEPARATOR = b"From ann@example.org Thu Jan  2 03:04:05 2020\n"
GMAIL_SEPARATOR = b"From 1650000000000000001@xxx Mon Jan 06 12:00:00 +0000 2020\n"

# How a header begins, and what it then repeats, with a different number each time.
SHAPES = [
    (b"X-Keywords:", b" k%d\n"),
    (b"X-Mozilla-Keys: ", b"k%d,"),
    (b"To: b", b"\nX-Keywords: k%d"),
    (b"To: b", b"\nX-Mozilla-Status: 0%d0z"),
    (b"To: b", b"\nContent-Length: %d"),
    (b"To: b", b"\nX-IMAP: %d"),
    (b"To: b", b"\nX-%d: b"),
    (b"To: b", b"\nstray %d"),
    (b"To: b;", b"\na=%d;"),
    (b"Status:", b" O%d\n"),
    (b"To: b", b"\nX-Status: D\r%d"),
    (b">From a\nContent-Length: 2", b"\n>From %d"),
]

# The same for mail from Gmail, none of which has been read.
LABELS = b"X-Gmail-Labels: Unread,"
GMAIL_SHAPES = [
    (LABELS, b" k%d,\n"),
    (LABELS, b'"%d,'),
    (LABELS, b" =?UTF-8?Q?k%d,?=\n"),
    (LABELS, b"=?UTF-8?Q?%d"),
    (LABELS, b"\nX-Gmail-Labels: Starred,%d"),
]

CASES = [(SEPARATOR + start, repeated) for start, repeated in SHAPES]
CASES += [(GMAIL_SEPARATOR + start, repeated) for start, repeated in GMAIL_SHAPES]

# A separator in which a date is looked for at every word.
CASES += [(b"From -", b" Jan 1 1:1 x%d")]

for index, (start, repeated) in enumerate(CASES):
    header = start + b"".join(repeated % number for number in range(REPEATS)).rstrip()
    with open("in", "wb") as mailbox:
        mailbox.write(header + b"\nX-Keywords: $Forwarded\n\nb\n")

    command = [os.environ["PROGRAM"], "in", f"out{index}"]
    subprocess.run(command, check=True, capture_output=True, timeout=30)
    [name] = os.listdir(f"out{index}/cur")
    assert name.endswith(":2,P"), (repeated, name)
