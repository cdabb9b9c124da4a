#!/usr/bin/env python3
# Times f on 2,000 rules and the example's 8 samples, where it has to answer within five seconds.
from inputs import DECEMBER, EXAMPLE_MAIL, EXAMPLE_RULES, INVOICE_20417, PHOTOS
from inputs import pin, shop_rules, write_rules
from on_terminal import running

TIME_LIMIT = 5

write_rules(shop_rules(2000) + EXAMPLE_RULES, [pin(*DECEMBER, "Invoices"), pin(*PHOTOS, "Travel")])
with running("rules", EXAMPLE_MAIL) as (child, press):
    press("", "2 misfiled")
    assert press("f", "Move Invoices above Newsletters?") < TIME_LIMIT
    press("nm", "Mum")
    assert press("f", "files it in Travel") < TIME_LIMIT


def numbered(count, *lines):
    return [line.format(n=n, next=n + 1) for n in range(count) for line in lines]


# Lists of every shape that makes work for a search. Each has the folder where the invoices are, one
# where a move can take them, and the fix for that.
THIEF, BILLS = "Thief: file News", "Bills: if subject contains invoice then file Bills"
SHAPES = {
    "under one test": (
        [THIEF, "All: if sender contains @"]
        + numbered(1997, "  S{n}: if sender contains shop{n} then file Shops")
        + [f"  {BILLS}"],
        "News", "Bills", "Move All above Thief?",
    ),
    "labeled and then filed": (
        numbered(
            999,
            "T{n}: if sender contains shop{n} then label s{n}",
            "F{n}: if label is s{n} then file S{n}",
        )
        + [THIEF, BILLS],
        "News", "Bills", "Move Bills above Thief?",
    ),
    "all file": (numbered(2000, "F{n}: file F{n}"), "F0", "F1999", "Move F1999 above F0?"),
    "all label": (
        numbered(1000, "T{n}: label t{n}") + [THIEF] + numbered(999, "B{n}: file Bills"),
        "News", "Bills", "Move B0 above Thief?",
    ),
    "a chain of labels": (
        ["First: label l0"]
        + numbered(1998, "L{n}: if label is l{n} then label l{next}")
        + ["Thief: if label is l1998 then file News"],
        "News", "Inbox", "Move L0 above First?",
    ),
    "a label that's late for half of them": (
        numbered(1000, "F{n}: if label is x then file F{n}") + numbered(1000, "T{n}: label x"),
        "Inbox", "F999", "Move T0 above F999?",
    ),
}

for shape, (rules, held, wanted, fix) in SHAPES.items():
    print(shape)
    for pins, answer in [
        ([pin(*DECEMBER, wanted)], fix),
        ([pin(*DECEMBER, wanted), pin(*INVOICE_20417, held)], "other pins are in the way"),
        ([pin(*DECEMBER, "Nowhere")], "No single move"),
    ]:
        write_rules(rules, pins)
        with running("rules", EXAMPLE_MAIL) as (_, press):
            press("", "1 misfiled")
            assert press("f", answer) < TIME_LIMIT
