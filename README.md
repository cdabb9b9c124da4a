# mailsort

A full-screen terminal program for finding out why mail lands in the wrong folder. It shows an
outline of filing rules, replays your sample messages after every move, and says which rules steal
messages from which. It never changes the mail.

    stet build
    cp example/rules.txt tmp/rules.txt
    tmp/main tmp/rules.txt example/inbox.mbox

In that example, invoices land in Newsletters. Select Invoices to see why, press `K` twice to move
it above the thief, and press `q` to save the order in the rules file.

After the rules, name any number of mbox files, files of one message, or folders of those.

| Key | What it does |
|-|-|
| ↑ ↓, Tab | Select a rule or a message, and switch between the two lists |
| `K` `J`, or Shift-↑ ↓ | Move the rule up or down, with those nested under it |
| `L` `H`, or Shift-→ ← | Nest it under the rule above, or take it out |
| `n` | Go to the next message that the last move refiled |
| `p` | Pin the selected message. A move that would change its folder then needs a `y` |
| Enter | Show the selected rule's or message's details in full |
| `r` | Report every unused rule and every theft |
| `?` | List the keys |
| `q` | Save the order and quit. Ctrl-C quits without saving |

## Rules
Write one on each line, as `NAME: if TEST and TEST then ACTION, ACTION`. Either the tests or the
actions can be left out. Indent a rule to nest it under the test of the one above.

    # A comment
    Money: if subject contains "your invoice" then label money
    Acme: if sender contains @acme.example
      Acme bills: if label is money then file Bills, stop
    The rest: file Archive

- The tests are `sender contains`, `sender is`, `subject contains`, `subject is` and `label is`,
  each followed by a word or "quoted text". They ignore case. `sender is` compares the address, and
  `sender contains` searches the name too.
- The actions are `label NAME`, `file FOLDER` and `stop`. The first rule to file a message keeps it,
  and later ones still run until one stops it. A message that nothing files stays in Inbox.
- A rule *steals* a message if it files it before a later rule that would have, or stops it before
  a later rule that would have matched.

## What's proved
- A rule matches exactly when its own tests and those it's nested under pass, seeing only the labels
  that were added before its turn.
- The folder is that of the first matching rule that files, unless an earlier rule stopped the
  message.
- Only a confirmation can change a pinned message's folder, and a move that refiles no pinned
  message isn't held back.
- The routes and the counts of firings that the screen is drawn from are those of the current order.
- A move never loses, repeats or changes a rule.
- A rule's count of firings is right, and the rules recorded as its thieves are exactly those that
  stole a sample from it.

## What's only tested
Reading rules and mail, ignoring case, where a move puts a rule, which messages each thief took,
finding labels that come too late, the keys (including that only `y` confirms), all that the screen
shows, and saving. Routes and thefts are compared with a slow model on generated rules, saving is
tried under crashes and disk faults, and the built program is run on 300 rules and 20,000 messages.
