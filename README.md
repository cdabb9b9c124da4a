# mailsort

A full-screen terminal program for finding out why mail lands in the wrong folder. It shows an
outline of filing rules, replays your sample messages after every move, and says which rules steal
messages from which. It never changes the mail.

    stet build
    cp example/rules.txt tmp/rules.txt
    tmp/main tmp/rules.txt example/inbox.mbox

In that example, invoices land in Newsletters. Select Invoices to see why, press `K` twice to move
it above the thief, and press `q` to save the order in the rules file. Or select an invoice, press
`w` to say that it belongs in Invoices, and press `f` to have the move found for you.

After the rules, name any number of mbox files, files of one message, folders of those, or Maildirs.
A Maildir is a folder with a subfolder named `cur`, and only its `cur` and `new` are read, with
each file as one message. No other subfolders are read, so name each one that you want.

A Maildir may be in use. If mail in it is moved, renamed, delivered or deleted during the load, it's
read again. After five such readings the load fails, saying that it changed while it was read. Any
other folder is listed with the same care, and a file that's renamed after that is an error.

| Key | What it does |
|-|-|
| ↑ ↓, Tab | Select a rule or a message, and switch between the two lists |
| `K` `J`, or Shift-↑ ↓ | Move the rule up or down, with those nested under it |
| `L` `H`, or Shift-→ ← | Nest it under the rule above, or take it out |
| `u` | Undo the last move or fix. Press it again to go further back, as far as the order that was loaded |
| `n` | Go to the next message that the last move or undo refiled |
| `p` | Pin the selected message to its present folder, or unpin it |
| `w` | Choose the folder where it belongs, and pin it there |
| `m` | Go to the next misfiled message |
| `f` | Find a fix for the selected message, if it's misfiled, and make it with `y` |
| Enter | Show the selected rule's or message's details in full |
| `r` | Report every misfiled message, unused rule and theft, and any pin that covers no sample |
| `?` | List the keys |
| `q` | Save the order and the pins, and quit. Ctrl-C quits without saving |

## Rules
Write one on each line, as `NAME: if TEST and TEST then ACTION, ACTION`. Either the tests or the
actions can be left out. Indent a rule to nest it under the test of the one above.

    # A comment
    Money: if subject contains "your invoice" then label money
    Acme: if sender contains @acme.example
      Acme bills: if label is money then file Bills, stop
    The rest: file Archive

- The tests are `sender contains`, `sender is`, `subject contains`, `subject is` and `label is`,
  each followed by a word or "quoted text". They ignore case. `sender is` compares the address, and
  `sender contains` searches the name too.
- The actions are `label NAME`, `file FOLDER` and `stop`. The first rule to file a message keeps it,
  and later ones still run until one stops it. A message that nothing files stays in Inbox.
- Only straight double quotes make quoted text. A test's text, a label or a folder that opens with
  one of the six marks `'` `‘` `’` `“` `”` `„` is refused, so to look for one, put it inside straight
  double quotes, as in `"'sale'"`. Other marks, such as `«` and `‚`, are ordinary letters, and so are
  those six anywhere else.
- A comment moves with the rule below it. But one that's indented deeper than that rule, or is
  indented at the end, stays last under the nearest rule above that's indented less. So a nested
  rule that you switch off with `#` stays under its shared test.
- A rule *steals* a message if it files it before a later rule that would have, or stops it before
  a later rule that would have matched. "Would have" means if no rule had stopped the message.

## Pins
A pin names a folder, and covers every sample with the same sender and subject, whatever their case
and kinds of space. A sample shows `●` if it's in its pin's folder. Otherwise it's *misfiled*, and
shows `✗`. Any move or undo that changes a pinned message's folder needs a `y`, and neither changes
a pin. So undoing a fix asks first, if a message that it refiled is still pinned.

A *fix* takes one rule up or down any number of places, so that the message is in its pin's folder
and no other becomes misfiled. `f` offers the one that refiles the fewest samples, and lists them.

Pins are saved at the end of the rules file, each as its sender, subject and folder:

    [pins]
    "Cloudbox <no-reply@cloudbox.example>" "Your invoice for December" "Invoices"

## Limits
- A header runs to the first blank line, so a body with no blank line before it is read as header.
  Its text may then join the sender or the subject.
- A whole message that's quoted in a body counts as a sample if an mbox leaves its `From ` line
  unescaped, as those that rely on Content-Length do.
- A CR alone ends a line of mail only in a file whose first line ends that way. In any other file,
  lines end only in LF or CR LF, so messages with CR alone that were joined onto it are misread.
- One file with two unrelated names in a Maildir counts as two messages. So a message is counted
  twice if a mail program moves it by linking it to such a name, and stalls for a whole reading
  before it removes the old one.
- Only `q` saves. If the terminal is closed first, the changes are lost.
- Keys and signals still wait while `f` searches. On 2,000 rules and 8 samples that's under a second
  for a rule for each shop, and about one for a chain of 2,000 labels. It can take far longer with
  many more samples as well, or if one message gets the same label from hundreds of rules, and
  hundreds above those would add another label for it. If a search outlasts a signal by five
  seconds, the program ends without printing the unsaved order and pins.
- There's no redo, and `u` doesn't undo pinning, unpinning or an earlier run's moves.

## What's proved
These hold for any rules and samples, once they've been read. None of them rules out a panic.
What the screen shows is only tested. So is which key does what, and to which rule or message,
except where a key is named below.

Routes and reports:
- A rule matches exactly when its own tests and those it's nested under pass, seeing only the labels
  that were added before its turn.
- The folder is that of the first matching rule that files, unless an earlier rule stopped the
  message.
- A rule's count of firings is right, and it's unused exactly when it fires on no sample.
- The rules that are blamed for stealing from a rule are exactly those that did, each with exactly
  the samples that it took.
- A label is found to come too late for a rule exactly when it's first added after the rule, or one
  that it's nested under, has tested it, and only late labels keep the rule from matching. Stops are
  ignored here. The count of such samples is right.
- All of these are worked out for the current order, and are never left over from an earlier one.

Moves and undo:
- No key loses, repeats or changes a rule.
- A move up, down, in or out takes a rule exactly one step, with the rules nested under it. The
  others keep their order and their nesting.
- A move is refused only if the rule has nowhere to go.
- An undo gives back exactly the order from before the last move or fix, nesting included. Nothing
  else counts as something to undo.
- Every move and fix can be undone, back to the order that was loaded.

Pins:
- No key but `y` changes a pinned message's folder. That you're shown the question first is only
  tested.
- A one-step move or an undo waits for `y` only if it would change a pinned message's folder.
- No key changes a pin but `p`, or Enter once `w` has opened its list. Pinning or unpinning a
  message leaves every other pin as it was.
- A line that's marked as being about one message is never kept while another is selected. That the
  lines from `p`, `w` and `f` are so marked, and those about moves aren't, is only tested.

Saving:
- The program writes a file only after you quit, and only if a check just before finds it as it was
  read.
- Quitting writes the file if the order or the pins have changed, or else fails. It writes nothing
  if neither has.
- That the saved text holds the order and the pins that you see, and that a failure is reported, are
  only tested.

## What's checked as it runs
The limits in package.stet let it change only the rules file, so it can't change the mail.

The search for a fix is proved to know which moves would take the message to its pin's folder.
Counting what else they'd refile is only tested, so it checks its answer on every call. If a check
failed, the screen would report a panic, and nothing would change. It's proved that when the checks
pass:
- A fix that's found files the message in its pin's folder, and misfiles no other.
- A fix is found whenever there is one, however far up or down its rule has to go.

That `f` offers the fix that was found, and that a fix moves just the rule that it names and keeps
the nesting, are only tested.

## What's only tested
Besides what's named above, reading rules and mail is only tested, and so is ignoring case and kinds
of space.

- Routes, thefts, late labels, the report, both lists and the confirmation are compared with a slow
  model, on generated rules, moves, undos and pins.
- Which fix is the best, and why there's none, are compared with that model trying every move.
- Pins with generated senders, subjects and folders are saved and read again.
- Files with generated wordings, comments, indentation and line endings are read, reordered, written
  and read again, and each comment has to stay under or above its rule. Saving is also tried under
  crashes and disk faults.
- Rules with single and curly quotes in generated places are read or refused.
- Mailboxes with generated separators, bodies, line endings, and wrapped or untidy headers are read.
- Maildirs and other folders with generated layouts are read, and so is a Maildir in which mail is
  being moved, delivered and deleted. The built program loads one of 50,001 while a message moves.
- The built program is run on 300 rules and 40,000 messages, half of them in a Maildir. `f` is timed
  in it, to be under a second on 60 rules and 2,000 samples, and under ten on 200 and 20,000. It's
  also timed to be under five on 2,000 rules and 8 samples, for seven shapes of list, with a fix and
  without.
