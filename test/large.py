#!/usr/bin/env python3
# Moves a rule among 300 with 20,000 samples from an mbox and as many from a Maildir, undoes that and
# makes it again, and checks the order that's saved.
import os
from on_terminal import running

RULES, MESSAGES = 300, 20_000

rules = []
for n in range(RULES // 3):
    rules.append(
        f"Team {n}: if sender contains team{n}.example\n"
        f'  Tag {n}: if subject contains "topic {n % 7}" then label topic{n % 7}\n'
        f"  File {n}: if label is topic{n % 7} then file Folder{n}, stop\n"
    )
catch_all = "Everything: file Archive\n"
with open("rules", "w") as file:
    file.write(catch_all + "".join(rules))
os.makedirs("maildir/cur")
os.makedirs("maildir/new")
with open("mail", "w") as file:
    for n in range(MESSAGES):
        header = f"From: Ann <ann@team{n % 100}.example>\nSubject: Topic {n % 7}\n\n"
        file.write("From x\n" + header + "A line of the body.\n" * 100 + "\n")
        with open(f"maildir/cur/{n}:2,S" if n % 3 else f"maildir/new/{n}", "w") as letter:
            letter.write(header + "A line of the body.\n")

with running("rules", "mail", "maildir") as (child, press):
    press("", f"({2 * MESSAGES})")
    refiled = 2 * sum(n % 100 == 0 and n % 7 == 0 for n in range(MESSAGES))
    press("J", f"{refiled} messages changed folder")
    # Only the cells that change are drawn, which splits "Undid the".
    press("u", f"move of Everything. {refiled} messages changed folder")
    press("u", "Nothing")
    press("J", f"{refiled} messages changed folder")
    press("r", "Unused on these samples")
    press("qq", "saved the new order")
    assert child.wait(30) == 0

with open("rules") as file:
    assert file.read() == rules[0] + catch_all + "".join(rules[1:])
