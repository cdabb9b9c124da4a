#!/usr/bin/env python3
# Moves a rule among 300 with 20,000 samples from an mbox and as many from a Maildir, undoes that and
# makes it again, and checks the order that's saved.
from inputs import letter, rules_text, write_maildir, write_mbox, write_rules
from on_terminal import running

RULES, MESSAGES = 300, 20_000


def sample(n, body_lines):
    return letter(f"Topic {n % 7}", f"Ann <ann@team{n % 100}.example>", body_lines)


teams = []
for n in range(RULES // 3):
    teams += [
        f"Team {n}: if sender contains team{n}.example",
        f'  Tag {n}: if subject contains "topic {n % 7}" then label topic{n % 7}',
        f"  File {n}: if label is topic{n % 7} then file Folder{n}, stop",
    ]
catch_all = ["Everything: file Archive"]
write_rules(catch_all + teams)
write_mbox(sample(n, body_lines=100) for n in range(MESSAGES))
write_maildir(
    {f"cur/{n}:2,S" if n % 3 else f"new/{n}": sample(n, body_lines=1) for n in range(MESSAGES)}
)

with running("rules", "mail", "maildir") as (child, press):
    press("", f"({2 * MESSAGES})")
    refiled = 2 * sum(n % 100 == 0 and n % 7 == 0 for n in range(MESSAGES))
    press("J", f"{refiled} messages changed folder")
    # Only the cells that change are drawn, which splits "Undid the".
    press("u", f"move of Everything. {refiled} messages changed folder")
    press("u", "Nothing")
    press("J", f"{refiled} messages changed folder")
    press("r", "Unused on these samples")
    press("qq", "saved the new order")
    assert child.wait(30) == 0

with open("rules") as file:
    assert file.read() == rules_text(teams[:3] + catch_all + teams[3:])
