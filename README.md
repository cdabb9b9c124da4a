# mailsort

A full-screen terminal program for finding out why mail lands in the wrong folder. It shows an
outline of filing rules, replays your sample messages after every move, and says which rules steal
messages from which. It never changes the mail.

    stet build
    cp example/rules.txt tmp/rules.txt
    tmp/main tmp/rules.txt example/inbox.mbox

In that example, invoices land in Newsletters. Select Invoices to see why, press `K` twice to move
it above the thief, and press `q` to save the order in the rules file. Or select an invoice, press
`w` to say that it belongs in Invoices, and press `f` to have the move found for you.

After the rules, name any number of mbox files, files of one message, folders of those, or Maildirs.
A Maildir is a folder with a subfolder named `cur`, and only its `cur` and `new` are read, with
each file as one message. No other subfolders are read, so name each one that you want.

| Key | What it does |
|-|-|
| ↑ ↓, Tab | Select a rule or a message, and switch between the two lists |
| `K` `J`, or Shift-↑ ↓ | Move the rule up or down, with those nested under it |
| `L` `H`, or Shift-→ ← | Nest it under the rule above, or take it out |
| `u` | Undo the last move or fix. Press it again to go further back, as far as the order that was loaded |
| `n` | Go to the next message that the last move or undo refiled |
| `p` | Pin the selected message to its present folder, or unpin it |
| `w` | Choose the folder where it belongs, and pin it there |
| `m` | Go to the next misfiled message |
| `f` | Find a fix for the selected message, if it's misfiled, and make it with `y` |
| Enter | Show the selected rule's or message's details in full |
| `r` | Report every misfiled message, unused rule and theft, and any pin that covers no sample |
| `?` | List the keys |
| `q` | Save the order and the pins, and quit. Ctrl-C quits without saving |

## Rules
Write one on each line, as `NAME: if TEST and TEST then ACTION, ACTION`. Either the tests or the
actions can be left out. Indent a rule to nest it under the test of the one above.

    # A comment
    Money: if subject contains "your invoice" then label money
    Acme: if sender contains @acme.example
      Acme bills: if label is money then file Bills, stop
    The rest: file Archive

- The tests are `sender contains`, `sender is`, `subject contains`, `subject is` and `label is`,
  each followed by a word or "quoted text". They ignore case. `sender is` compares the address, and
  `sender contains` searches the name too.
- The actions are `label NAME`, `file FOLDER` and `stop`. The first rule to file a message keeps it,
  and later ones still run until one stops it. A message that nothing files stays in Inbox.
- Only straight double quotes make quoted text. A word that opens with a single or a curly quote is
  refused, so to look for one, put it inside them, as in `"'sale'"`.
- A rule *steals* a message if it files it before a later rule that would have, or stops it before
  a later rule that would have matched. "Would have" means if no rule had stopped the message.

## Pins
A pin names a folder, and covers every sample with the same sender and subject, whatever their case
and kinds of space. A sample shows `●` if it's in its pin's folder. Otherwise it's *misfiled*, and
shows `✗`. Any move or undo that changes a pinned message's folder needs a `y`, and neither changes
a pin. So undoing a fix asks first, if a message that it refiled is still pinned.

A *fix* takes one rule up or down any number of places, so that the message is in its pin's folder
and no other becomes misfiled. `f` offers the one that refiles the fewest samples, and lists them.

Pins are saved at the end of the rules file, each as its sender, subject and folder:

    [pins]
    "Cloudbox <no-reply@cloudbox.example>" "Your invoice for December" "Invoices"

## Limits
- A header runs to the first blank line, so a body with no blank line before it is read as header.
  Its text may then join the sender or the subject.
- A whole message that's quoted in a body counts as a sample if an mbox leaves its `From ` line
  unescaped, as those that rely on Content-Length do.
- Only `q` saves. If the terminal is closed first, the changes are lost.
- There's no redo, and `u` doesn't undo pinning, unpinning or an earlier run's moves.

## What's proved
These hold for any rules and samples, once they've been read. None of them rules out a panic.

- A rule matches exactly when its own tests and those it's nested under pass, seeing only the labels
  that were added before its turn.
- The folder is that of the first matching rule that files, unless an earlier rule stopped the
  message.
- No key but `y` changes a pinned message's folder. A `K`, `J`, `L`, `H` or `u` that refiles no
  pinned message isn't held back. That the question is shown first is only tested.
- No key changes a pin but `p`, or Enter once `w` has opened its list. Pinning or unpinning a
  message leaves every other pin as it was. Which message and folder are chosen is only tested.
- The routes, counts, thefts and late labels that are kept for the screen are those of the current
  order. Drawing them is only tested.
- No key loses, repeats or changes a rule in the order that's held in memory.
- A move takes a rule exactly one step, with the rules nested under it, and the others keep their
  order. It's refused only if there's no neighbor to pass or go under, or no shared test to leave.
  No rule gains or loses a shared test, except the one test that the moved rules enter or leave.
  Which key makes which move is only tested.
- Each move or fix that's made is one thing to undo, and nothing else is. An undo gives back exactly
  the order from before the last of them, nesting included, and is refused only if none is left.
  Whatever keys were pressed, the order with none left is the one that was loaded. That `u` makes
  the undo, which rule it selects and what it says are only tested.
- A rule's count of firings is right, and it counts as unused exactly when it fires on no sample.
  The rules recorded as its thieves are exactly those that stole a sample from it, each with exactly
  the samples that it took. The sets of samples that a rule steals and loses are right too. Which
  column shows each is only tested.
- A label is found to come too late exactly when it's first added after a test of it, in the rule or
  at any level above, and the message would otherwise pass all those tests, stops aside. The count
  of such samples is right.
- The program writes a file only after the user has quit, and only if a check just before finds it
  as it was read. Every quit reaches the save, which writes a change of order or of pins or else
  fails, and writes nothing if neither has changed. That it's given the order and the pins on the
  screen, that the saved text holds them and that a failure is reported are only tested.

## What's checked as it runs
The limits in package.stet let it change only the rules file, so it can't change the mail.

The fix that the search gives files the message in its pin's folder and misfiles no other, and it
gives none only if no run of `K` or of `J` on one rule is a fix. For speed it works on many samples
at once, in code that's only tested. So on every call it checks its fix against all the routes, and
each move that it rules out against the route of one sample. It's proved that those checks are
enough. If one failed, the screen would report a panic, and nothing would change.

## What's only tested
Reading rules and mail, ignoring case and kinds of space, the keys other than as above, all that the
screen shows, and the text that's saved.

- Routes, thefts, late labels, the report, both lists and the confirmation are compared with a slow
  model, on generated rules, moves, undos and pins.
- Which fix is the best, and why there's none, are compared with that model trying every move.
- Pins with generated senders, subjects and folders are saved and read again.
- Files with generated wordings, comments, indentation and line endings are read, reordered, written
  and read again. Saving is also tried under crashes and disk faults.
- Rules with single and curly quotes in generated places are read or refused.
- Mailboxes with generated separators, bodies, and wrapped or untidy headers are read.
- Maildirs and other folders with generated layouts are read.
- The built program is run on 300 rules and 40,000 messages, half of them in a Maildir. `f` is timed
  in it, to be under a second on 60 rules and 2,000 samples, and under ten on 200 and 20,000.
