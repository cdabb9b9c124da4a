# mailsort

A full-screen terminal program for finding out why mail lands in the wrong folder. It shows an
outline of filing rules, replays your sample messages after every move, and says which rules steal
messages from which. It never changes the mail.

    stet build
    cp example/rules.txt tmp/rules.txt
    tmp/main tmp/rules.txt example/inbox.mbox

In that example, invoices land in Newsletters. Select Invoices to see why, press `K` twice to move
it above the thief, and press `q` to save the order in the rules file.

After the rules, name any number of mbox files, files of one message, folders of those, or Maildirs.
A Maildir is a folder with a subfolder named `cur`, and only its `cur` and `new` are read, with
each file as one message. No other subfolders are read, so name each one that you want.

| Key | What it does |
|-|-|
| ↑ ↓, Tab | Select a rule or a message, and switch between the two lists |
| `K` `J`, or Shift-↑ ↓ | Move the rule up or down, with those nested under it |
| `L` `H`, or Shift-→ ← | Nest it under the rule above, or take it out |
| `n` | Go to the next message that the last move refiled |
| `p` | Pin the selected message. A move that would change its folder then needs a `y` |
| Enter | Show the selected rule's or message's details in full |
| `r` | Report every unused rule and every theft |
| `?` | List the keys |
| `q` | Save the order and quit. Ctrl-C quits without saving |

## Rules
Write one on each line, as `NAME: if TEST and TEST then ACTION, ACTION`. Either the tests or the
actions can be left out. Indent a rule to nest it under the test of the one above.

    # A comment
    Money: if subject contains "your invoice" then label money
    Acme: if sender contains @acme.example
      Acme bills: if label is money then file Bills, stop
    The rest: file Archive

- The tests are `sender contains`, `sender is`, `subject contains`, `subject is` and `label is`,
  each followed by a word or "quoted text". They ignore case. `sender is` compares the address, and
  `sender contains` searches the name too.
- The actions are `label NAME`, `file FOLDER` and `stop`. The first rule to file a message keeps it,
  and later ones still run until one stops it. A message that nothing files stays in Inbox.
- Only straight double quotes make quoted text. A word that opens with a single or a curly quote is
  refused, so to look for one, put it inside them, as in `"'sale'"`.
- A rule *steals* a message if it files it before a later rule that would have, or stops it before
  a later rule that would have matched. "Would have" means if no rule had stopped the message.

## Limits
- A header runs to the first blank line, so a body with no blank line before it is read as header.
  Its text may then join the sender or the subject.
- A whole message that's quoted in a body counts as a sample if an mbox leaves its `From ` line
  unescaped, as those that rely on Content-Length do.
- Only `q` saves. If the terminal is closed first, the new order is lost.

## What's proved
These hold for any rules and samples, once they've been read. None of them rules out a panic.

- A rule matches exactly when its own tests and those it's nested under pass, seeing only the labels
  that were added before its turn.
- The folder is that of the first matching rule that files, unless an earlier rule stopped the
  message.
- No key but `y` changes a pinned message's folder, and none but `p` pins or unpins one. A move that
  refiles no pinned message isn't held back. That the question is shown first is only tested.
- The routes, counts, thefts and late labels that are kept for the screen are those of the current
  order. Drawing them is only tested.
- No key loses, repeats or changes a rule in the order that's held in memory.
- A move takes a rule exactly one step, with the rules nested under it, and the others keep their
  order. It's refused only if there's no neighbor to pass or go under, or no shared test to leave.
  No rule gains or loses a shared test, except the one test that the moved rules enter or leave.
  Which key makes which move is only tested.
- A rule's count of firings is right, and it counts as unused exactly when it fires on no sample.
  The rules recorded as its thieves are exactly those that stole a sample from it, each with exactly
  the samples that it took. The sets of samples that a rule steals and loses are right too. Which
  column shows each is only tested.
- A label is found to come too late exactly when it's first added after a test of it, in the rule or
  at any level above, and the message would otherwise pass all those tests, stops aside. The count
  of such samples is right.
- The program writes a file only after the user has quit, and only if a check just before finds it
  as it was read. Every quit reaches the save, which writes a changed order or fails, and leaves an
  unchanged one alone. That it's given the order on the screen, that the saved text holds that order
  and that a failure is reported are only tested.

## What's checked as it runs
The limits in package.stet let it change only the rules file, so it can't change the mail.

## What's only tested
Reading rules and mail, ignoring case and kinds of space, the keys other than as above, all that the
screen shows, and the text that's saved.

- Routes, thefts, late labels, the report, both lists and the confirmation are compared with a slow
  model, on generated rules, moves and pins.
- Files with generated wordings, comments, indentation and line endings are read, reordered, written
  and read again. Saving is also tried under crashes and disk faults.
- Rules with single and curly quotes in generated places are read or refused.
- Mailboxes with generated separators, bodies, and wrapped or untidy headers are read.
- Maildirs and other folders with generated layouts are read.
- The built program is run on 300 rules and 40,000 messages, half of them in a Maildir.
