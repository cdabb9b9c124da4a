# mailsort

mailsort helps you find out why mail lands in the wrong folder. You give it a list of filing rules
and some sample messages, and it shows in your terminal where each message goes, and which rules
steal messages from which. You reorder the rules, watch the samples take their new routes, and save
the order that works. It never changes the mail.

## Try it
Run these from the top of the project. They work on a copy of the rules, since saving changes them.

    stet build
    cp example/rules.txt tmp/rules.txt
    tmp/main tmp/rules.txt example/inbox.mbox

In this example, two invoices land in Newsletters.

1. Press ↓ seven times to select the rule Invoices. Its details say that Newsletters intercepts its
   messages.
2. Press `K` twice to move it above Newsletters. The screen says "Moved Invoices. 2 messages changed
   folder."
3. Press `q` to save that order in tmp/rules.txt and quit.

The program can also find the move for you. Start again with a fresh copy, and the first invoice is
already selected. Press `w`, ↓ and Enter to say that it belongs in Invoices. Then press `f`, which
asks "Move Invoices above Newsletters?", and answer with `y`.

## Keys
| Key | What it does |
|-|-|
| ↑ ↓, Tab | Select a rule or a message, and switch between the two lists |
| `K` `J`, or Shift-↑ ↓ | Move the rule up or down, with those nested under it |
| `L` `H`, or Shift-→ ← | Nest it under the rule above, or take it out |
| `u` | Undo the last move or fix. Press it again to go further back, as far as the order that was loaded |
| `n` | Go to the next message that the last move or undo refiled |
| `p` | Pin the selected message to its present folder, or unpin it |
| `w` | Choose the folder where it belongs, and pin it there |
| `m` | Go to the next misfiled message |
| `f` | Find a fix for the selected message, if it's misfiled, and make it with `y` |
| Enter | Show the selected rule's or message's details in full |
| `r` | Report every misfiled message, unused rule and theft, and any pin that covers no sample |
| `?` | List the keys |
| `q` | Save the order and the pins, and quit. Ctrl-C quits without saving |

## Mail
After the rules, name any number of mbox files, files of one message, folders of those, or Maildirs.
A Maildir is a folder with a subfolder named `cur`, and only its `cur` and `new` are read, with
each file as one message. No other subfolders are read, so name each one that you want.

A Maildir may be in use. If mail in it is moved, renamed, delivered or deleted during the load, it's
read again. After five such readings the load fails, saying that it changed while it was read. Any
other folder is listed with the same care, and a file that's renamed after that is an error.

## Rules
Write one on each line, as `NAME: if TEST and TEST then ACTION, ACTION`. Either the tests or the
actions can be left out. Indent a rule to nest it under the test of the one above.

    # A comment
    Money: if subject contains "your invoice" then label money
    Acme: if sender contains @acme.example
      Acme bills: if label is money then file Bills, stop
    The rest: file Archive

- The tests are `sender contains`, `sender is`, `subject contains`, `subject is` and `label is`,
  each followed by a word or "quoted text". They ignore case. `sender is` compares the address, and
  `sender contains` searches the name too.
- The actions are `label NAME`, `file FOLDER` and `stop`. The first rule to file a message keeps it,
  and later ones still run until one stops it. A message that nothing files stays in Inbox.
- Only straight double quotes make quoted text. A test's text, a label or a folder that opens with
  one of the six marks `'` `‘` `’` `“` `”` `„` is refused, so to look for one, put it inside straight
  double quotes, as in `"'sale'"`. Other marks, such as `«` and `‚`, are ordinary letters, and so are
  those six anywhere else.
- A comment moves with the rule below it. But one that's indented deeper than that rule, or is
  indented at the end, stays last under the nearest rule above that's indented less. So a nested
  rule that you switch off with `#` stays under its shared test.
- A rule *steals* a message if it files it before a later rule that would have, or stops it before
  a later rule that would have matched. "Would have" means if no rule had stopped the message.

## Pins
A pin names a folder, and covers every sample with the same sender and subject, whatever their case
and kinds of space. A sample shows `●` if it's in its pin's folder. Otherwise it's *misfiled*, and
shows `✗`. Any move or undo that changes a pinned message's folder needs a `y`, and neither changes
a pin. So undoing a fix asks first, if a message that it refiled is still pinned.

A *fix* takes one rule up or down any number of places, so that the message is in its pin's folder
and no other becomes misfiled. `f` offers the one that refiles the fewest samples, and lists them.

Pins are saved at the end of the rules file, each as its sender, subject and folder:

    [pins]
    "Cloudbox <no-reply@cloudbox.example>" "Your invoice for December" "Invoices"

## Limits
A rule that's called unused may still be needed, or may look right:
- A rule is unused if an earlier one files all its mail, even while a rule that's nested under it
  fires, and so depends on its test.
- Tests are literal about doubled spaces, invisible characters and kinds of apostrophe, so
  `January's` misses "January’s". `indirim` misses the Turkish "İndirim" too.
- `sender is` takes only an address, so `sender is "Dana <d@x.example>"` misses Dana's mail. It can
  also miss a malformed sender, such as `I <3 Shoes <a@x.example>`.
- A late label is explained only one step deep. If a rule waits for a label from a rule whose own
  label comes late, it's only told that no sample passes its tests.
- A Maildir's own folders, such as `.Bills`, are passed over with no warning, so a rule whose mail
  has all been filed there is unused.

Some mail is misread or refused:
- A raw subject in an old charset, such as Windows-1251 or ISO-2022-JP, is garbled, even if
  Content-Type names that charset.
- Damaged separators in an mbox lose messages with no warning. One that has lost its first `From `
  line is read as one message, and so is one with neither blank lines nor the usual dates between
  its messages. Joining two that each begin with a byte order mark loses the second's first message.
- An unescaped `From ` line in an mbox's body can add a sample, since Content-Length is ignored. That
  happens with a whole quoted message, and with prose that looks like a sender and a date.
- One file with no From or Subject, such as a draft, makes its whole Maildir or folder an error.
- A header runs to the first blank line, so a body with no blank line before it is read as header.
  Its text may then join the sender or the subject.
- A CR alone ends a line of mail only in a file whose first line ends that way. In any other file,
  lines end only in LF or CR LF, so messages with CR alone that were joined onto it are misread.
- One file with two unrelated names in a Maildir counts as two messages. So a message is counted
  twice if a mail program moves it by linking it to such a name, and stalls for a whole reading
  before it removes the old one.

Pins, fixes and saving have limits too:
- A fix never nests or unnests a rule, so `f` can find no move where one `H` or `L` would do.
- Keys and signals wait while `f` searches. On 2,000 rules and 8 samples that's under a second for a
  rule for each shop, and about one for a chain of 2,000 labels. It can take far longer with many
  more samples as well, or if one message gets the same label from hundreds of rules, and hundreds
  above those would add another label for it. If a search outlasts a signal by five seconds, the
  program ends without printing the unsaved order and pins.
- A pin on mail from `Mum <mum@home.example>` doesn't cover `"Mum" <mum@home.example>`.
- Folder names are compared exactly, so one with a no-break space is another folder than the one
  that looks the same. On a narrow screen, the list of messages cuts a long name short, along with
  the `←` that shows where the message was.
- There's no redo, and `u` doesn't undo pinning, unpinning or an earlier run's moves.
- Only `q` saves. If the terminal is closed first, the changes are lost.
- Saving follows a symbolic link to the rules, but a second hard link keeps the old order.

## What's proved and what's only tested
**These are proved** for any rules and samples, once they've been read. No proof rules out a panic.

Routes and reports:
- A rule matches exactly when its own tests and those it's nested under pass, seeing only the labels
  that were added before its turn.
- The folder is that of the first matching rule that files, unless an earlier rule stopped the
  message.
- A rule's count of firings is right, and it's unused exactly when it fires on no sample.
- The rules that are blamed for stealing from a rule are exactly those that did, each with exactly
  the samples that it took.
- A label is found to come too late for a rule exactly when it's first added after the rule, or one
  that it's nested under, has tested it, and only late labels would keep the rule from matching if
  no rule stopped the message. The count of such samples is right.
- All of these are worked out for the current order, and are never left over from an earlier one.

Moves and undo:
- No key loses, repeats or changes a rule.
- A move up, down, in or out takes a rule exactly one step, with the rules nested under it. The
  others keep their order and their nesting.
- A move is refused only if the rule has nowhere to go.
- An undo gives back exactly the order from before the last move or fix, nesting included. Nothing
  else counts as something to undo.
- Every move and fix can be undone, back to the order that was loaded.

Pins and fixes:
- No key but `y` changes a pinned message's folder.
- A one-step move or an undo waits for `y` only if it would change a pinned message's folder.
- No key changes a pin but `p`, or Enter once `w` has opened its list. Pinning or unpinning a
  message leaves every other pin as it was.
- A line that's marked as being about one message is never kept while another is selected.
- The search for a fix knows exactly which moves would take the message to its pin's folder.

Saving:
- The program writes a file only after you quit, and only if a check just before finds it as it was
  read. The limits in package.stet let it change only the rules file.
- Quitting writes the file if the order or the pins have changed, or else fails. It writes nothing
  if neither has.

**Two rules are checked on every search for a fix.** A fix that's found files the message in its
pin's folder and misfiles no other, and a fix is found whenever there is one. The search tests its
own answer, and both rules are proved to hold when those tests pass. If one failed, the screen would
report a panic, and nothing would change.

**Everything else is only tested:**
- Reading rules, pins and mail is tested on generated files, with all kinds of wording, quotes,
  separators, headers and line endings. Folders and Maildirs are tested in generated layouts, and
  while mail is being moved, delivered and deleted. Ignoring case and kinds of space is only tested.
- What the screen shows is only tested, and so is which key does what, and to which rule or message,
  beyond the keys named above. That includes showing you the question before `y` counts, and which
  lines are marked as being about one message. Both lists, the report and the question are compared
  with a slow model, on generated rules, moves, undos and pins.
- Counting what a fix refiles, choosing the best one and saying why there's none are compared with
  that model trying every move. So is that a fix moves just the rule that it names, and keeps the
  nesting. That `f` offers the fix that was found is tested on examples.
- That the saved text holds the order, the comments and the pins that you see is tested by saving
  generated files and reading them again. Saving is also tried under crashes and disk faults, and
  tests check that a failure is reported.
- Speed is tested on the built program. It moves rules among 300 with 40,000 samples, and loads a
  Maildir of 50,001 while a message moves. `f` has to take under a second on 60 rules and 2,000
  samples, under ten on 200 and 20,000, and under five on seven shapes of 2,000 rules with 8 samples.

`stet prove --thorough` runs the proofs, and `stet test --thorough --scripts` runs the tests.
