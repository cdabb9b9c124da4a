# Writes the rules, pins and mail that the scripts give the program, in the working folder.
import pathlib

EXAMPLE = pathlib.Path(__file__).resolve().parent.parent / "example"
EXAMPLE_MAIL = str(EXAMPLE / "inbox.mbox")
EXAMPLE_RULES = (EXAMPLE / "rules.txt").read_text().splitlines()

# Three of the example's messages, each as its sender and subject.
DECEMBER = ("Cloudbox <no-reply@cloudbox.example>", "Your invoice for December")
INVOICE_20417 = ("City Power <no-reply@power.example>", "Invoice 20417")
PHOTOS = ("Mum <mum@home.example>", "Photos from Sunday")


def shop_rules(count):
    """A rule for each of many shops, none of which sent any of the example's mail."""
    return [f"S{n}: if sender contains shop{n}.example then file Shops" for n in range(1, count + 1)]


def pin(sender, subject, folder):
    return f'"{sender}" "{subject}" "{folder}"'


def rules_text(rules, pins=()):
    lines = [*rules, "[pins]", *pins] if pins else rules
    return "".join(f"{line}\n" for line in lines)


def write_rules(rules, pins=()):
    pathlib.Path("rules").write_text(rules_text(rules, pins))


def letter(subject, sender="", body_lines=0):
    from_field = f"From: {sender}\n" if sender else ""
    return f"{from_field}Subject: {subject}\n\n" + "A line of the body.\n" * body_lines


def write_mbox(letters):
    with open("mail", "w") as file:
        file.writelines(f"From x\n{text}\n" for text in letters)


def write_maildir(letters):
    """`letters` maps a path such as "cur/1:2,S" or "new/2" to that file's text."""
    for folder in ["cur", "new"]:
        pathlib.Path("maildir", folder).mkdir(parents=True)
    for path, text in letters.items():
        pathlib.Path("maildir", path).write_text(text)
