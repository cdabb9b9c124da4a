#!/usr/bin/env python3
# Times f on 2,000 rules and the example's 8 samples, where it has to answer within five seconds.
import pathlib, signal, threading
from on_terminal import running

EXAMPLE = pathlib.Path(__file__).resolve().parent.parent / "example"
MAIL = str(EXAMPLE / "inbox.mbox")
EXAMPLE_RULES = (EXAMPLE / "rules.txt").read_text().splitlines()
DECEMBER = '"Cloudbox <no-reply@cloudbox.example>" "Your invoice for December"'
PHOTOS = '"Mum <mum@home.example>" "Photos from Sunday"'
TIME_LIMIT = 5


def save(rules, pins):
    pathlib.Path("rules").write_text("\n".join(rules + ["[pins]"] + pins) + "\n")


shops = [f"S{n}: if sender contains shop{n}.example then file Shops" for n in range(1, 2001)]
save(shops + EXAMPLE_RULES, [f'{DECEMBER} "Invoices"', f'{PHOTOS} "Travel"'])
with running("rules", MAIL) as (child, press):
    press("", "2 misfiled")
    assert press("f", "Move Invoices above Newsletters?") < TIME_LIMIT
    press("nm", "Mum")
    assert press("f", "files it in Travel") < TIME_LIMIT

# A signal that comes during a search doesn't lose the move and the pins, which are printed.
with running("rules", MAIL) as (child, press):
    press("", "2 misfiled")
    press("J", "Moved")
    threading.Timer(0.01, child.terminate).start()
    press("f", f'{PHOTOS} "Travel"\r\nmailsort: the new order wasn\'t saved')
    assert child.wait(TIME_LIMIT) == -signal.SIGTERM
