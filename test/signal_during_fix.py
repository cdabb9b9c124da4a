#!/usr/bin/env python3
# Sends SIGTERM while f searches 2,000 rules. That mustn't lose the move and the pins, which are
# printed.
import signal, threading
from inputs import DECEMBER, EXAMPLE_MAIL, EXAMPLE_RULES, PHOTOS, pin, shop_rules, write_rules
from on_terminal import running

TIME_TO_STOP = 5

last_pin = pin(*PHOTOS, "Travel")
write_rules(shop_rules(2000) + EXAMPLE_RULES, [pin(*DECEMBER, "Invoices"), last_pin])
with running("rules", EXAMPLE_MAIL) as (child, press):
    press("", "2 misfiled")
    press("J", "Moved")
    threading.Timer(0.01, child.terminate).start()
    press("f", f"{last_pin}\r\nmailsort: the new order wasn't saved")
    assert child.wait(TIME_TO_STOP) == -signal.SIGTERM
