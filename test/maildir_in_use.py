#!/usr/bin/env python3
# Loads a Maildir of 50,001 messages while a mail program moves its only invoice from new to cur.
import os, threading
from on_terminal import running

with open("rules", "w") as file:
    file.write("Bills: if subject contains invoice then file Bills\n")
os.makedirs("maildir/cur")
os.makedirs("maildir/new")
for n in range(1, 50_001):
    with open(f"maildir/cur/{n}:2,S", "w") as file:
        file.write(f"Subject: Hello {n}\n")
with open("maildir/new/bill", "w") as file:
    file.write("Subject: Invoice\n")


def load():
    """Returns how long it took."""
    with running("rules", "maildir") as (_, press):
        return press("", "Fires on 1 of 50,001 messages")


# One move spoils one reading at most, so the load has to succeed.
seconds = load()
for share in [0.2, 0.5, 0.8]:
    mover = threading.Timer(share * seconds, os.rename, ["maildir/new/bill", "maildir/cur/bill:2,"])
    mover.start()
    load()
    mover.join()
    os.rename("maildir/cur/bill:2,", "maildir/new/bill")
