#!/usr/bin/env python3
"""Changes a mailbox on a real disk, while the built program is stopped in the middle of its work."""
import os
import shutil
import signal
import subprocess
import time

MESSAGES = 3000
MAIL = "From a@b Thu Jan  2 03:04:05 2020\nSubject: s\n\nHello.\n\n"


def write(path, count):
    with open(path, "w") as mailbox:
        mailbox.write(MAIL * count)


def compact():
    write("copy", MESSAGES + 1)
    os.rename("copy", "Mail/Work")


def replace_folder():
    os.rename("Mail", "Old")
    shutil.copytree("Old", "Mail")  # This keeps the size and the time.


def cut():
    os.truncate("Mail/Work", 10)


def start_and_stop(command):
    """Returns the program's process, stopped with the mailbox open and some of its mail unwritten."""
    for _ in range(10):
        process = subprocess.Popen(command, stdout=subprocess.PIPE, stderr=subprocess.PIPE, text=True)
        while process.poll() is None and not os.path.isdir("out/.Work/cur"):
            time.sleep(0.001)
        process.send_signal(signal.SIGSTOP)
        if len(os.listdir("out/.Work/new")) < MESSAGES // 2:
            return process

        # On a busy machine, the signal can come too late.
        process.kill()
        process.communicate()
        shutil.rmtree("out")
    raise AssertionError("the program couldn't be stopped in time")


for index, arguments in enumerate([["Mail/Work", "out/.Work"], ["--tree", "Mail", "out"]]):
    for change in [compact, replace_folder, cut]:
        os.makedirs(f"{index}{change.__name__}/Mail")
        os.chdir(f"{index}{change.__name__}")
        write("Mail/Work", MESSAGES)
        process = start_and_stop([os.environ["PROGRAM"], *arguments])
        change()
        process.send_signal(signal.SIGCONT)

        errors = process.communicate(timeout=60)[1]
        assert process.returncode == 1, (arguments, change, process.returncode)
        assert "Mail/Work: it has changed" in errors, (arguments, change, errors)
        os.chdir("..")
