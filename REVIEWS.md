# Reviews

## 2027-01-07, after undo
I found four bugs, none of them in undo. The first two need a very long list of rules.

### What I tried
All of it was on the built program, in a terminal.
- 1,000 runs of 80 random commands on random nested rules, typed singly or all at once, with 6,578
  undos and 405 fixes offered. Every saved order and pin agreed with a model that I wrote.
- Other keys while a question is open, long lists in it, undoing a rule that's off the screen, and
  screens down to 20 by 6.
- Headers in 18 charsets, untidy senders, a cut mailbox, a piped one, and the same one twice. Pins
  with quotes, line breaks, control characters and 5,000 letters were saved and read again.
- A rules file that's linked, piped, changed, removed or open twice, and Ctrl-C and SIGTERM.
- 300 rules and 40,000 messages, where `J` and `u` took 0.3 s and `f` 1.3 s.

### Bugs, worst first
**1. `f` takes minutes on a long list of rules, even with 8 samples.**
- Input: the example's mailbox, and its rules with 2,000 more above them that match no sample:

      for n in $(seq 2000); do echo "S$n: if sender contains shop$n.example then file Shops"; done |
        cat - example/rules.txt > tmp/long.txt

  Press `w`, ↓ and Enter to pin the first message to Invoices, and then `f`.
- Right: "Move Invoices above Newsletters?" within seconds. A rule for each sender makes lists this
  long, README.md sets no limit, and loading, `J` and `u` take under 0.1 s at this size. It's ten
  times the rules that the ticket for `f` timed, though.
- Seen: the fix came after 248 s, and after 31 s with 1,000 more rules. Meanwhile the screen is
  frozen. With 1,000, Ctrl-C took effect only when the search had ended, 30 s later.

**2. A signal during a long `f` loses the unsaved order and pins.**
- Input: as in 1, with 1,000 more rules. Press `J` before `w`, and send SIGTERM a second after `f`.
- Right: the rules and the pins are printed, as NOTES.md says of a signal, and as they are when no
  search is running.
- Seen: after 5 s it ended with "stopped: the grace period after a signal ran out". The move and the
  pin were neither saved nor printed.

**3. A mailbox whose lines end in CR alone is silently read as one blank message.**
- Input: the example's rules, and `tr '\n' '\r' < example/inbox.mbox`, as old Mac mail is stored.
- Right: 8 samples, or an error. A good rule mustn't be called unused because its mail was misread.
- Seen: one sample, "(no subject)", and all nine rules unused, with no warning. A file of one such
  message loses its subject.

**4. Some mistaken opening quotes are still taken as letters.**
- Input: the example's mailbox, and `A: if subject contains ‚invoice‘ then file A`, with German
  single quotes (U+201A first). `«invoice»`, `»invoice«`, `‟invoice”`, `「invoice」` and backticks
  do the same.
- Right: it's refused, as `„invoice“` is. That's rule 8 in NOTES.md, and README.md says so of any
  single or curly quote. But NOTES.md also lists just six marks, and these aren't among them.
- Seen: it loads, and the report calls A unused, with "No sample passes its tests".

### For the owner to decide
I saw each of these. README.md or NOTES.md allows the first five, but they could hurt a user.
- Closing the terminal loses every move and pin of that run.
- A Maildir's own folders, such as `.Bills`, are passed over with no warning. So a rule whose mail
  has all been filed there is called unused.
- A body with no blank line before it joins the subject, and can make a rule fire.
- An unescaped `From ` line in an mbox's body adds a sample. That's so of a quoted message, and also
  of prose like "From this Fri Jan 8 17:00 until Monday we are closed", which adds a blank one.
- `file "My Bills"` names another folder if its space is a no-break one. `w` then lists two that
  look alike, and a move asks about "My Bills → My Bills". NOTES.md says both that folder names are
  compared exactly, and that any kind of space in a rule counts as a space.
- An mbox that has lost its first `From ` line is read as one message, so 7 of the example's 8
  vanish with no warning.
- `sender is a@x.example` misses the malformed `From: I <3 Shoes <a@x.example>`.
- Saving a rules file that has a second hard link leaves the old order under the other name. A
  symbolic link is followed, and the file's mode is kept.

## 2027-01-07, a second look
I looked where the review above didn't, and found one more bug. I didn't try its four again.

### What I tried
All of it was on the built program, in a terminal. I ran as root, so denied permissions are untried.
- Mail that changes while it's loading. An mbox that's added to loads, and one that's rewritten is
  an error. So is a file in `cur` that's renamed just before its turn.
- 300 random sets of nested rules. The counts, routes, folders and report on the screen all agreed
  with a model that I wrote, including 559 thefts and 134 late labels.
- The mouse, a paste during a question, Ctrl-Z with `fg`, `bg` and `kill`, SIGINT, SIGQUIT and
  SIGHUP. About 70 runs of random keys, clicks and resizes down to 1 by 1, on wide, invisible and
  control characters, gave no panic.
- 44 encoded or raw subjects, 35 senders, odd mbox separators, and hostile headers of up to 1.5 MB.
- Saving to odd names and paths, and with no room to write. The file's owner and attributes are kept.
- 200,000 messages, 19,900 pins, 200 levels of nesting, and 300 rules that share a label or all
  match. No key took more than 3.2 s.

### Bugs
**1. A message that's moved from a Maildir's `new` to its `cur` during loading is silently lost.**
- Input: a large Maildir that's in use. The `mv` is what a mail program does on seeing new mail.

      echo 'Bills: if subject contains invoice then file Bills' > tmp/bills.txt
      mkdir -p tmp/md/cur tmp/md/new
      for n in $(seq 50000); do echo "Subject: Hello $n" > tmp/md/cur/$n:2,S; done
      echo 'Subject: Invoice' > tmp/md/new/bill
      (sleep 0.2; mv tmp/md/new/bill tmp/md/cur/bill:2,) & tmp/main tmp/bills.txt tmp/md

- Right: 50,001 samples with Bills firing on one, or else an error. The invoice was in `new` or
  `cur` at every moment, and rule 7 in NOTES.md makes each such message exactly one sample.
- Seen: "Messages (50000)", and Bills is unused, with "No sample passes its tests" and no warning.
  That was so in five runs of five. The move has to fall within the load, which took 0.6 s here, and
  the next run has all 50,001.

### For the owner to decide
I saw each of these. README.md and NOTES.md allow them or don't say, but they could hurt a user.

A rule is called unused though it's needed, or though it looks right:
- `Work: if sender contains @office.example then file Work` is unused if an earlier rule files its
  mail, even while a rule that's nested under it fires, and so depends on its test.
- A late label is explained only one step deep. Put `Vip: if label is boss then label vip` first,
  `Urgent: if label is vip then file Urgent` next, and the rule that adds `boss` last. Vip is told
  why it's unused, but Urgent gets "No sample passes its tests", though one move would mend both.
- `"your invoice"` misses a subject with two spaces, a soft hyphen or a zero-width space in it.
  `January's` misses "January’s", and `indirim` misses the Turkish "İndirim".
- `sender is "Dana <d@x.example>"`, as the details show a sender, loads and misses Dana's mail. So
  does an address that was pasted with an invisible U+200E before it.
- A subject in raw Windows-1251 is garbled, even if Content-Type names that charset. So is one in
  raw ISO-2022-JP, or in UTF-8 that's cut in its last letter.

Samples are lost or refused:
- An mbox with no blank line between its messages is silently read as one, if its separators are a
  bare `From `, have no sender, or are dated like `Mon, 04 Jan 2027 09:00:00 +0000`.
- Joining two mboxes that each begin with a byte order mark silently loses the second's first message.
- One draft with a To but no From or Subject makes a whole Maildir an error.

Others:
- `f` says "No single move files it in Bills" where one `H` on Bills does. A fix only goes up or down.
- A pin on mail from `Mum <mum@home.example>` doesn't cover `"Mum" <mum@home.example>`.
- At 80 columns, `Archive/Finance/2026/Receipts` is cut before its last part, and its `←` with it.
  The details give the new folder, but not the old one.
- Any save, even of just a pin, unindents `# Rest: file Work` if it's the last line under a shared
  test. If the `#` is later taken off, that rule applies to everyone's mail.
