#!/usr/bin/env python3
"""Converts a tree of 2,000 mailboxes with the built program, which is killed on the way.

Few files may be open at once, and the folder is moved before the last run.
"""
import os
import resource
import subprocess

PROGRAM = os.environ["PROGRAM"]
MAILBOXES = 2000
SEPARATOR = "From - Mon Mar 04 10:00:00 2019\n"

resource.setrlimit(resource.RLIMIT_NOFILE, (64, 64))

expected = {}  # the messages of each place
for number in range(MAILBOXES):
    parent, name = f"Year {number % 40}", f"Client {number}"
    messages = [f"Subject: {number}.{i}\n\nHello.\n" for i in range(number % 4)]
    os.makedirs(f"Mail/{parent}.sbd", exist_ok=True)
    with open(f"Mail/{parent}.sbd/{name}", "w") as mailbox:
        mailbox.writelines(f"{SEPARATOR}{message}\n" for message in messages)
    open(f"Mail/{parent}.sbd/{name}.msf", "w").close()
    expected[f".{parent}.{name}"] = messages

# A pipe is skipped without waiting for a writer.
os.mkfifo("Mail/pipe")
WARNING = "pipe: skipped, since it isn't a regular file\n"


def files_in(place):
    new = f"Maildir/{place}/new"
    return [f"{new}/{name}" for name in sorted(os.listdir(new))] if os.path.isdir(new) else []


# Each line comes as its mailbox finishes, even through a pipe.
for lines in (1, 100, 300):
    with subprocess.Popen(
        [PROGRAM, "--tree", "Mail", "Maildir"], stdout=subprocess.PIPE, stderr=subprocess.DEVNULL
    ) as process:
        for _ in range(lines):
            assert b" -> " in process.stdout.readline()
        process.kill()
    assert process.returncode == -9, process.returncode

os.rename("Mail", "Moved")
remaining = sum(len(messages) - len(files_in(place)) for place, messages in expected.items())
result = subprocess.run([PROGRAM, "--tree", "Moved", "Maildir"], capture_output=True, text=True)
assert (result.returncode, result.stderr) == (0, f"mbox2maildir: Moved/{WARNING}"), result.stderr

*lines, last = result.stdout.splitlines()
paths = [line.split(" -> ")[0] for line in lines]
assert len(paths) == MAILBOXES and paths == sorted(paths)
assert last == f"{remaining:,} messages written", last

assert sorted(os.listdir("Maildir")) == sorted([*expected, "cur", "new", "tmp"])
for place, messages in expected.items():
    assert [open(path).read() for path in files_in(place)] == messages, place
    assert not os.listdir(f"Maildir/{place}/tmp") and not os.listdir(f"Maildir/{place}/cur")
    assert os.path.getsize(f"Maildir/{place}/maildirfolder") == 0

# Other users can't read the mail.
assert os.stat("Maildir/.Year 0.Client 0").st_mode & 0o777 == 0o700
