#!/usr/bin/env python3
"""Resumes a conversion while a mail program is flagging the files that are already in place.

A real folder's listing can miss a file that's renamed meanwhile, which a simulated one never does.
"""
import json
import os
import subprocess
import time
import zlib

COMMAND = [os.environ["PROGRAM"], "in", "out"]
MESSAGES = 1000  # one batch
OTHER_FILES = 20_000  # so that cur takes a while to list

with open("in", "w") as mailbox:
    for number in range(MESSAGES):
        mailbox.write(f"From a@b Thu Jan  2 03:04:05 2020\nStatus: O\nSubject: {number}\n\n")

# This is what a run leaves if it's killed just before its last save.
subprocess.run(COMMAND, check=True, stdout=subprocess.DEVNULL)
with open("out/mbox2maildir.json") as file:
    progress = json.load(file)["progress"]
progress["conversions"][0].update(offset=0, count=0)
with open("out/mbox2maildir.json", "w") as file:
    text = json.dumps(progress)
    file.write('{"crc32":"%08x","progress":%s}' % (zlib.crc32(text.encode()), text))

paths = [entry.path for entry in os.scandir("out/cur")]
for number in range(OTHER_FILES):
    open(f"out/cur/1.{number}.other:2,S", "w").close()

process = subprocess.Popen(COMMAND, stdout=subprocess.PIPE, text=True)
flags, until = "", time.monotonic() + 2
while time.monotonic() < until:
    had, flags = flags, "S" if flags == "F" else "F"
    for path in paths:
        os.rename(path + had, path + flags)

output = process.communicate(timeout=60)[0]
assert (process.returncode, output) == (0, "0 messages written\n"), (process.returncode, output)
assert len(os.listdir("out/cur")) == MESSAGES + OTHER_FILES
