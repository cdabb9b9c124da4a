# Notes

## Rules that must always hold
1. A rule sees only the labels that were added before its turn.
2. A nested rule only gets messages that passed the tests it's nested under, and nothing happens to
   a message after a rule has stopped it.
3. A pinned message never changes folder unless I confirm that move or undo.
4. The routes that I see are those of the order that I see.
5. Reordering and saving never lose, repeat or reword a rule, and never lose or repeat a comment. A
   comment that's last under a rule is still under that rule afterwards.
6. A rule is called unused exactly when it fires on no sample, and the rules that are blamed are
   the ones that intercepted its messages.
7. Every message in a Maildir's `cur` and `new` becomes exactly one sample, and nothing else in it
   does. One that's moved about during the load is never silently missed or counted twice. Two names
   of one file are one message if they agree as far as any colon, as they do partway through a move
   by a link. Any other two names are two messages, even if they're of one file.
8. A rule is never loaded with a mistaken opening quote as part of its text. That means one of the
   six marks that README.md names, outside straight double quotes.
9. A wrapped line in a header never hides the fields below it.
10. An offered fix files the message in its pin's folder and misfiles no other. One is offered
    whenever there is one.
11. Saving, loading, moving and undoing never add, lose or alter a pin.
12. Undoing a move gives back exactly the order from before it, nesting included.
13. A line about one message is never shown while another is selected.

## Other rules
- Names of rules have to differ, whatever their case, and can't hold a colon.
- A rule has at most one `file`, and `stop` comes last. A stop ends all processing, even if nested.
- A rule that matches a message that's already filed fires only if it also labels or stops. One that
  only files has been intercepted, and may be reported as unused.
- A rule with actions can have rules nested under it. Its own actions come first.
- A shared test with no actions fires whenever a message reaches it and passes.
- Accents count in tests. Labels are shown in lower case.
- In a header, an unindented line that begins with one word, any spaces and a colon starts a field.
  Any other line continues the field above, after one space. Of two fields with one name, the first
  counts. A header with no empty line after it runs to the end of its message.
- Text that doesn't begin with a field isn't a header, except below a dated `From ` line. There the
  lines above the first field are passed over.
- A tab, a no-break space or any other kind counts as a space, between a rule's words and in what
  it tests.
- In quotes, `\"` is a quote and `\\` is a backslash.
- A rule is still a thief if it files the message in the folder that its victim would have.
- A stop is blamed for a rule that only lacked a label from another stopped rule. Only the first
  stop is blamed.
- A rule that misses a message only because a label is added after its test is told so, with the
  name of the first rule that adds it. Stops are ignored here, so one may still be in the way.
  The late label is named first, and that stop only once the label has been moved up.
- Up and down never leave a shared test. A rule that's nested goes last under its new test, and one
  that's taken out goes just after its old one.
- `p` on any sample that a pin covers removes that pin, even if the sample is misfiled.
- `w` lists Inbox and then every other folder that a rule files in, once each, alphabetically,
  whatever their case and accents.
- A move or an undo that changes a pinned message's folder needs `y` even if that's towards its
  pin's folder. After `n` to an undo, that move is still the next to be undone.
- Only a fix's final order counts. It may take a sample that's already misfiled to another wrong
  folder.
- Of fixes that refile equally few samples, the one that goes the fewest places is offered, then one
  that goes upward, then the one whose rule is higher now. A place is one press of `K` or `J`.
- After a fix or an undo, as after any move, its rule is selected and the focus stays in the list
  that had it.
- `u` undoes even moves that cancel out, as `J` and then `K` do. An undo isn't a move, and nor is
  one that was declined or had nowhere to go.
- The `←` marks and `n` show what the last move or undo refiled. A `u` that's declined, or has
  nothing to undo, leaves them as they were.
- The lines about one message are what `p`, `w` and `f` say of it, and they don't come back once
  another has been selected. Any other line, such as one about a move or an undo, stays until a
  command replaces it.
- The report begins with the misfiled samples, and ends with the pins that cover no sample. Either
  part is left out if it's empty.
- Pins are saved oldest first, and the line `[pins]` is left out if there are none. Each kind of
  space in a pin's sender or subject is written as a plain one.
- A pin that replaces another is the newest. But age alone is no reason to save: if every pin ends
  up as it was loaded, and so does the order, `q` saves nothing.
- Blank lines below `[pins]` are ignored, and aren't saved. Any other line that isn't a pin is an
  error, even a comment, and so is a blank folder or a second pin for one sender and subject.
- Blank lines above a rule move with it, as comments do. Comments at the top that a blank line sets
  apart stay there. Saving makes indentation and line endings uniform. A file gains a byte order
  mark only if the name that ends up at its top begins with one.
- A comment that's last under a rule is saved one level in, with any blank lines just above it. For
  comments as for rules, a line is deeper than another only if its indentation begins with the
  other's, so a tab isn't deeper than spaces.
- If a change isn't saved, whether after a failure, Ctrl-C or a signal, the rules and the pins are
  printed instead. A control character that isn't a space is printed as `�`, so that a pinned
  subject can't command the terminal. It's saved as it is.
- In a folder of messages, hidden files and subfolders are passed over. Any other file that isn't
  mail is an error. A link there is an error if it leads to a folder, or out of the one that it's
  in.
- A Maildir's `cur` and then its `new`, if it has one, are each read as a folder of messages, except
  that a file there is never more than one message, whatever `From ` lines it holds. Either may be a
  link, but not one that leads out of the Maildir.
- Any other folder that gives no message, but has a subfolder that isn't hidden, is an error,
  whatever the other sources hold.
- An empty file, an empty folder and an empty Maildir are empty mailboxes. It's an error to have no
  samples at all, or no rules.
- A first line that ends in several CRs and then LF, as after converting to CR LF twice, doesn't end
  in CR alone. In a file whose first line does, LF and CR LF each still end one line.
- In an mbox, a message starts at each line like `From SENDER Mon Jan  4 09:00:00 2027`. Any other
  `From ` line starts one only after a blank line, and if a header with From, To or Subject follows.
  `From`, any spaces and a colon begin a field, and never separate messages.
- The exit code is 0 after `q`, 1 for bad input or a failed save, 2 for a wrong command line, and
  130 after Ctrl-C.
