#!/usr/bin/env python3
# Loads a Maildir of 50,001 messages while a mail program moves its only invoice from new to cur.
import os, threading
from inputs import letter, write_maildir, write_rules
from on_terminal import running

write_rules(["Bills: if subject contains invoice then file Bills"])
letters = {f"cur/{n}:2,S": letter(f"Hello {n}") for n in range(1, 50_001)}
write_maildir({**letters, "new/bill": letter("Invoice")})


def load():
    """Returns how long it took."""
    with running("rules", "maildir") as (_, press):
        return press("", "Fires on 1 of 50,001 messages")


# One move spoils one reading at most, so the load has to succeed.
seconds = load()
for share in [0.2, 0.5, 0.8]:
    mover = threading.Timer(share * seconds, os.rename, ["maildir/new/bill", "maildir/cur/bill:2,"])
    mover.start()
    load()
    mover.join()
    os.rename("maildir/cur/bill:2,", "maildir/new/bill")
