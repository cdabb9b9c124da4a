#!/usr/bin/env python3
# Moves a rule among 300 with 20,000 samples from an mbox and as many from a Maildir, and checks the
# order that's saved.
import fcntl, os, pty, re, select, struct, subprocess, termios, time

RULES, MESSAGES = 300, 20_000

rules = []
for n in range(RULES // 3):
    rules.append(
        f"Team {n}: if sender contains team{n}.example\n"
        f'  Tag {n}: if subject contains "topic {n % 7}" then label topic{n % 7}\n'
        f"  File {n}: if label is topic{n % 7} then file Folder{n}, stop\n"
    )
catch_all = "Everything: file Archive\n"
with open("rules", "w") as file:
    file.write(catch_all + "".join(rules))
os.makedirs("maildir/cur")
os.makedirs("maildir/new")
with open("mail", "w") as file:
    for n in range(MESSAGES):
        header = f"From: Ann <ann@team{n % 100}.example>\nSubject: Topic {n % 7}\n\n"
        file.write("From x\n" + header + "A line of the body.\n" * 100 + "\n")
        with open(f"maildir/cur/{n}:2,S" if n % 3 else f"maildir/new/{n}", "w") as letter:
            letter.write(header + "A line of the body.\n")

terminal, child_side = pty.openpty()
fcntl.ioctl(child_side, termios.TIOCSWINSZ, struct.pack("HHHH", 24, 100, 0, 0))
child = subprocess.Popen(
    [os.environ["PROGRAM"], "rules", "mail", "maildir"],
    stdin=child_side, stdout=child_side, stderr=child_side,
    start_new_session=True, preexec_fn=lambda: fcntl.ioctl(0, termios.TIOCSCTTY, 0),
)


def press(keys, expected):
    start, shown = time.monotonic(), b""
    os.write(terminal, keys.encode())
    # The program crosses a space by moving the cursor.
    while expected.encode() not in re.sub(rb"\x1b\[\d+;\d+H", b" ", shown):
        assert select.select([terminal], [], [], 30)[0], f"{keys!r} didn't show {expected!r}"
        shown += os.read(terminal, 1 << 16)
    print(f"{keys!r} took {time.monotonic() - start:.2f} s")


try:
    press("", f"({2 * MESSAGES})")
    refiled = 2 * sum(n % 100 == 0 and n % 7 == 0 for n in range(MESSAGES))
    press("J", f"{refiled} messages changed folder")
    press("r", "Unused on these samples")
    press("qq", "saved the new order")
    assert child.wait(30) == 0
finally:
    child.kill()

with open("rules") as file:
    assert file.read() == rules[0] + catch_all + "".join(rules[1:])
