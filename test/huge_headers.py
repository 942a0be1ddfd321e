#!/usr/bin/env python3
"""Converts a message with a header of several megabytes, which should take under a second."""
import os
import subprocess

LINES = 600_000
SEPARATOR = b"From ann@example.org Thu Jan  2 03:04:05 2020\n"

keywords = b"".join(b" k%d\n" % number for number in range(LINES))
with open("in", "wb") as mailbox:
    mailbox.write(SEPARATOR + b"X-Keywords:" + keywords + b" $Forwarded\nTo: b\n\n")

subprocess.run([os.environ["PROGRAM"], "in", "out"], check=True, capture_output=True, timeout=30)
[name] = os.listdir("out/cur")
assert name.endswith(":2,P"), name
