#!/usr/bin/env python3
# Times f on 2,000 rules and the example's 8 samples, where it has to answer within five seconds.
import pathlib, signal, threading
from on_terminal import running

EXAMPLE = pathlib.Path(__file__).resolve().parent.parent / "example"
MAIL = str(EXAMPLE / "inbox.mbox")
EXAMPLE_RULES = (EXAMPLE / "rules.txt").read_text().splitlines()
DECEMBER = '"Cloudbox <no-reply@cloudbox.example>" "Your invoice for December"'
PHOTOS = '"Mum <mum@home.example>" "Photos from Sunday"'
TIME_LIMIT = 5


def save(rules, pins):
    pathlib.Path("rules").write_text("\n".join(rules + ["[pins]"] + pins) + "\n")


shops = [f"S{n}: if sender contains shop{n}.example then file Shops" for n in range(1, 2001)]
save(shops + EXAMPLE_RULES, [f'{DECEMBER} "Invoices"', f'{PHOTOS} "Travel"'])
with running("rules", MAIL) as (child, press):
    press("", "2 misfiled")
    assert press("f", "Move Invoices above Newsletters?") < TIME_LIMIT
    press("nm", "Mum")
    assert press("f", "files it in Travel") < TIME_LIMIT

# A signal that comes during a search doesn't lose the move and the pins, which are printed.
with running("rules", MAIL) as (child, press):
    press("", "2 misfiled")
    press("J", "Moved")
    threading.Timer(0.01, child.terminate).start()
    press("f", f'{PHOTOS} "Travel"\r\nmailsort: the new order wasn\'t saved')
    assert child.wait(TIME_LIMIT) == -signal.SIGTERM


def numbered(count, *lines):
    return [line.format(n=n, next=n + 1) for n in range(count) for line in lines]


# Lists of every shape that makes work for a search. Each has the folder where the invoices are, one
# where a move can take them, and the fix for that.
THIEF, BILLS = "Thief: file News", "Bills: if subject contains invoice then file Bills"
SHAPES = {
    "under one test": (
        [THIEF, "All: if sender contains @"]
        + numbered(1997, "  S{n}: if sender contains shop{n} then file Shops")
        + [f"  {BILLS}"],
        "News", "Bills", "Move All above Thief?",
    ),
    "labeled and then filed": (
        numbered(
            999,
            "T{n}: if sender contains shop{n} then label s{n}",
            "F{n}: if label is s{n} then file S{n}",
        )
        + [THIEF, BILLS],
        "News", "Bills", "Move Bills above Thief?",
    ),
    "all file": (numbered(2000, "F{n}: file F{n}"), "F0", "F1999", "Move F1999 above F0?"),
    "all label": (
        numbered(1000, "T{n}: label t{n}") + [THIEF] + numbered(999, "B{n}: file Bills"),
        "News", "Bills", "Move B0 above Thief?",
    ),
    "a chain of labels": (
        ["First: label l0"]
        + numbered(1998, "L{n}: if label is l{n} then label l{next}")
        + ["Thief: if label is l1998 then file News"],
        "News", "Inbox", "Move L0 above First?",
    ),
    "a label that's late for half of them": (
        numbered(1000, "F{n}: if label is x then file F{n}") + numbered(1000, "T{n}: label x"),
        "Inbox", "F999", "Move T0 above F999?",
    ),
}

for shape, (rules, held, wanted, fix) in SHAPES.items():
    print(shape)
    other = f'"City Power <no-reply@power.example>" "Invoice 20417" "{held}"'
    for pins, answer in [
        ([f'{DECEMBER} "{wanted}"'], fix),
        ([f'{DECEMBER} "{wanted}"', other], "other pins are in the way"),
        ([f'{DECEMBER} "Nowhere"'], "No single move"),
    ]:
        save(rules, pins)
        with running("rules", MAIL) as (_, press):
            press("", "1 misfiled")
            assert press("f", answer) < TIME_LIMIT
