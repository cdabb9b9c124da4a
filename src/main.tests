// These tests run the real main on a fake terminal. Time is simulated, so waiting takes no time.
import sim
import sockets { FakeSignals }
import system { FakeDisk, FakeEnv, FakeLog, FakeStdin, FakeStdout }
import tasks
import unix { FakeTerminal }
import ./example
import ./screen { Screen, down, escape, home }
import ./sources { save_letter }

const news = "News: if subject contains monthly then file News\n"
const bills = "# Keep these\nBills: if subject contains invoice then file Bills\n"
const pin = "[pins]\n\"\" \"Monthly invoice\" \"News\"\n"

fn disk_with_samples() -> FakeDisk {
  var disk = FakeDisk.new()
  disk.files["rules"] = concat([news, bills])
  disk.files["mail"] = concat(["From a\r\nSubject: Monthly invoice\r\n\r\nPay up\r\n"])
  disk
}

with Env = FakeEnv { vars: Map(), arguments: ["rules", "mail"] },
  Fs, Disk, FileInfo, FileControl = disk_with_samples(),
  Log = FakeLog.new(),
  Signals = FakeSignals.new(),
  Stdin = FakeStdin { input: [], stays_open: true },
  Stdout, Console = FakeStdout.new(),
  Terminal = FakeTerminal.new()

fn has_logged(text: Str) -> Bool { Log.lines.any(line => line.contains(text)) }

test "q quits, and the terminal is put back" {
  run_as_written()  // If the q were lost, the program would rightly keep running.
  Stdin.after(1s, "q")
  expect main() == 0 and Terminal.mode is :normal
  expect Stdout.out.contains("Monthly invoice")
}

test "q saves the final order" {
  run_as_written()
  Stdin.after(1s, "Jq")
  expect main() == 0 and Fs.files["rules"] == concat([bills, news])
}

test "q saves a change of pins, with the order as it was" {
  run_as_written()
  (before, after) = each(("", pin), (pin, ""))
  Fs.files["rules"] = concat([news, bills, before])
  Stdin.after(1s, "pq")
  expect main() == 0 and Fs.files["rules"] == concat([news, bills, after])
  expect has_logged("saved the change of pins")
}

test "a file whose pins end up the same isn't rewritten" {
  run_as_written()
  text = "A  :  file News\n{pin}\n\"x\"  \"y\"  \"Z\""
  io.save("rules", text)
  Stdin.after(1s, each("q", "ppq", "w\x1b[B\rq"))
  expect main() == 0 and io.read_text("rules") == text
}

test "pins that can't be saved are printed, with no command for the terminal" {
  run_as_written()
  io.save("mail", "Subject: =?utf-8?Q?a=1B[2J=0Ab=C2=9B=07?=\n")
  Fs.free_bytes = 0
  Stdin.after(1s, "pq")
  expect main() == 1 and has_logged("can't save the change of pins")
  expect Stdout.out.ends_with(news + bills + "[pins]\n" + `"" "a�[2J b��" "Inbox"` + "\n")
}

test "a save keeps the file's heading, ending, indentation and line endings" {
  run_as_written()
  Fs.files["rules"] = concat(["# Top\r\n\r\nA: stop\r\n\tB: stop\r\nC: stop\r\n# End\r\n"])
  Stdin.after(1s, "Jq")
  expect main() == 0
  expect Fs.files["rules"] == "# Top\r\n\r\nC: stop\r\nA: stop\r\n\tB: stop\r\n# End\r\n"
}

test "a file whose order ends up the same isn't rewritten" {
  run_as_written()
  Fs.files["rules"] = concat(["A  :  stop\nB:stop"])
  Stdin.after(1s, "JKq")
  expect main() == 0 and Fs.files["rules"] == "A  :  stop\nB:stop"
}

test "a move that wasn't confirmed isn't saved" {
  run_as_written()
  Fs.files["rules"] = concat([news, bills, pin])
  Stdin.after(1s, "J")
  Stdin.after(2s, each("nq", "\x03"))
  _ = main()
  expect Stdout.out.contains("Refile") and Log.lines.is_empty()
  expect Fs.files["rules"] == concat([news, bills, pin])
}

test "Ctrl-C isn't a success, and prints the new order without saving it" {
  run_as_written()
  Stdin.after(1s, "J\x03")
  expect main() == 130 and Fs.files["rules"] == concat([news, bills])
  expect Stdout.out.ends_with(bills + news)
}

test "an order that can't be saved is printed" {
  run_as_written()
  Fs.free_bytes = 0
  Stdin.after(1s, "Jq")
  expect main() == 1 and Fs.files["rules"] == concat([news, bills])
  expect Stdout.out.ends_with(bills + news) and has_logged("can't save")
}

test "an edit that was made meanwhile isn't overwritten" {
  run_as_written()
  loaded = load_rules("rules")
  io.save("rules", "Edited: stop\n")
  expect keep_order(
    "rules",
    loaded,
    rules_file.parse(bills + news).0,
    loaded.pins,
    :quit,
  ) fails Failure { .. }
  expect Fs.files["rules"] == "Edited: stop\n" and Stdout.out == bills + news
}

test "whatever fails during a save, the file holds the old order or the new one" {
  loaded = load_rules("rules")
  reordered = rules_file.parse(bills + news).0
  simulate(() => sim.with_crashes(() => {
    keep_order("rules", loaded, reordered, loaded.pins, :quit) catch _ {}  // It may fail.
  }))

  Disk.restart(Sim.below(9))
  held = Fs.files["rules"]
  expect held == concat([bills, news])
    or (not has_logged("saved the new order") and held == concat([news, bills]))
}

test "the terminal is put back after SIGTERM" {
  run_as_written()
  Stdin.after(1s, "J")
  Signals.after(2s, :term)
  _ = main()
  expect Terminal.mode is :normal and Signals.exit_signal == :term
  expect Fs.files["rules"] == concat([news, bills]) and Stdout.out.ends_with(bills + news)
}

test "it says so if there's no terminal" {
  Terminal.attached = false
  expect main() == 1 and has_logged("can't use the terminal")
}

test "bad input is refused before the screen opens" {
  run_as_written()
  (name, contents, complaint) = each(
    ("rules", "A: stop\nB: shred", `"rules", line 2: expected an action`),
    ("rules", "# nothing", `"rules" has no rules`),
    ("mail", "milk and eggs", `"mail" isn't mail`),
    ("mail", "", "there are no sample messages"),
  )
  Fs.files[name] = concat([contents])
  expect main() == 1 and has_logged(complaint) and Stdout.out.is_empty()
}

test "a missing file is named" {
  run_as_written()
  name = each("rules", "mail")
  _ = Fs.files.swap_remove(name)
  expect main() == 1 and has_logged("\"{name}\": no such file")
}

test "every source's messages are loaded, in the order that they're named" {
  run_as_written()
  io.make_folders("inbox")
  io.save("inbox/a.mbox", "From a\nSubject: Second\n\nFrom b\nSubject: Third\n")
  io.save("inbox/b.eml", "Subject: Fourth\n")
  io.save("empty", "")
  io.save("last.eml", "Subject: Fifth\n")
  Env.arguments = ["rules", "mail", "inbox", "empty", "last.eml"]
  Stdin.after(1s, "q")
  expect main() == 0 and Stdout.out.contains("Messages (5)")

  places = ["Monthly invoice", "Second", "Third", "Fourth", "Fifth"].map(subject => {
    Stdout.out.cut_bytes(subject).0.size
  })

  expect places.is_sorted() and places[4] < Stdout.out.size
}

test "one bad source is an error, wherever it's named" {
  run_as_written()
  io.make_folders("inbox")
  io.save("inbox/a.eml", "Subject: one\n")
  io.save("inbox/list.txt", "milk and eggs\n")
  (bad, complaint) = each(("inbox", `list.txt" isn't mail`), ("gone", `"gone": no such file`))
  Env.arguments = if each(true, false) { ["rules", bad, "mail"] } else { ["rules", "mail", bad] }
  expect main() == 1 and has_logged(complaint) and Stdout.out.is_empty()
}

test "rules that aren't UTF-8 are refused, since saving would change them" {
  run_as_written()
  Fs.files["rules"] = concat(["Caf", [0xe9], ": stop\n"])
  expect main() == 1 and has_logged(`"rules" isn't UTF-8`)
}

test "a wrong command line exits with 2" {
  Env.arguments = if each(true, false) { ["rules"] } else { ["--fast", "rules", "mail"] }
  expect main() == 2
}

test "any other folder whose mail is all in subfolders is refused" {
  run_as_written()
  save_letter("hello", "Hello")
  save_letter("archive/2026/1.eml", "Invoice 1")
  Env.arguments = ["rules", "hello", "archive"]
  Stdin.after(1s, "q")
  expect main() == 1 and has_logged(`"archive"`) and has_logged("subfolders aren't read")
}

test "empty mailboxes are an error if there are no other samples" {
  run_as_written()
  io.save("file", "")
  for name in ["folder", "md/cur", "md/new", "md/tmp"] { Fs.folders[name] = true }
  Env.arguments = ["rules", "file", "folder", "md"]
  expect main() == 1 and has_logged("there are no sample messages")
}

test "the wrong quotes are refused, with their line" {
  run_as_written()
  line = each(
    "A: if subject contains 'invoice' then stop",
    "A: if subject contains “your invoice” then stop",
    "A: label ‘money’",
    "A: file “Bills”",
  )
  io.save("rules", "# A comment\n{line}\n")
  Stdin.after(1s, "q")
  expect main() == 1 and has_logged("line 2") and has_logged("straight double quotes")
}

fn save_example(ending: Str) {
  run_as_written()
  Fs.files["rules"] = concat([example.rules, ending])
  Fs.files["mail"] = concat([example.mail])
}

// The screen that a run would open with.
fn first_screen() -> Screen {
  loaded = load_rules("rules")
  Screen.new(Sorter.new(loaded.rules, sources.load(["mail"]), loaded.pins), (120, 40))
}

test "a pin that covers no sample is reported and kept, and printed after Ctrl-C" {
  old_pin = "[pins]\n" + `"" "Re: \"old\" news" "Gone"` + "\n"
  save_example(old_pin)
  var shown = first_screen()
  expect not shown.press("").contains("misfiled")
  _ = shown.press("r")
  expect shown.dialog_text("Report").contains(`Pinsthatcovernosample“Re:"old"news”`)

  new_pin = `"Cloudbox <no-reply@cloudbox.example>" "Your invoice for December" "Newsletters"`
  both = concat([example.rules, old_pin, new_pin, "\n"])
  if each(true, false) {
    Stdin.after(1s, "pq")
    expect main() == 0 and Fs.files["rules"] == both
  } else {
    Stdin.after(1s, "p\x03")
    expect main() == 130 and Fs.files["rules"] == concat([example.rules, old_pin])
    expect Stdout.out.ends_with(both)
  }
}

test "a bad line among the pins is refused, with its number" {
  line = each(`"A" "B" "D"`, `"x" "y"`, `"x" "y" ""`, "Late: file Late")
  save_example("[pins]\n\"a\" \"b\" \"C\"\n{line}\n")
  expect main() == 1 and has_logged("line 17")
}

// The keys that pin the message in `row` to the folder that w lists at `choice`.
fn pinning(row: Size, choice: Size) -> Text { "\t{down.repeat(row)}w{down.repeat(choice)}\r" }

fn order_of(shown: Screen) -> Text { shown.rule_rows().map(row => row.cut('|').0).join(",") }

test "the example's invoice is pinned where it belongs, and fixed" {
  save_example("")
  var shown = first_screen()
  before = order_of(shown)
  _ = shown.press("w")
  expect shown.dialog_text("Where").contains("InboxInvoicesJunkNewslettersTravelUrgentWorkEnter")
  expect shown.press("{down}\r").contains("Messages (8), 1 misfiled")

  question = shown.press("f")
  expect question.contains("Move Invoices above Newsletters?")
  expect question.contains("It refiles 2 messages:") and question.count("→") == 2
  expect question.contains("Your invoice for December Newsletters → Invoices (pinned to Invoices)")
  expect question.contains("Invoice 20417 Newsletters → Invoices │")
  expect shown.press("K\rpwfq").contains("Move Invoices above")
  expect shown.press(each("n", escape)).contains("1 misfiled") and order_of(shown) == before

  after = shown.press("fy")
  expect after.contains("Moved Invoices. 2 messages changed folder.")
  expect not after.contains("misfiled") and shown.state.desk.pending is none
  expect order_of(shown).starts_with("Spam,Bulk mail,Invoices,Newsletters,")
  expect shown.state.selected_rule == 2
  for index in [3, 0, 3] {
    _ = shown.press("n")
    expect shown.state.selected_message == index
  }

  Stdin.after(1s, pinning(0, 1) + "fyq")
  line = `"Cloudbox <no-reply@cloudbox.example>" "Your invoice for December" "Invoices"`
  expect main() == 0 and Fs.files["rules"].ends_with("\n[pins]\n{line}\n")
  expect first_screen().message_rows()[0].starts_with("●|Your invoice for December|")
}

test "another pin is in the way of a fix, and stays as it was after a move by hand" {
  save_example("")
  var shown = first_screen()
  refusal = shown.press(pinning(0, 1) + "{down.repeat(3)}p{home}f")
  expect refusal.contains("other pins are in the way") and not refusal.contains("No single move")
  expect shown.press("\t{down.repeat(7)}K").contains("Moved Invoices.")

  question = shown.press("K")
  expect question.contains("Your invoice for December Newsletters → Invoices (pinned to Invoices)")
  expect question.contains("Invoice 20417 Newsletters → Invoices (pinned to Newsletters)")
  expect shown.press("y").contains("Messages (8), 1 misfiled")
  expect shown.press("m").contains("Misfiled: it's pinned to Newsletters")
  expect shown.state.selected_message == 3
}

test "a nested rule is fixed within its shared test" {
  save_example("")
  var shown = first_screen()
  question = shown.press(pinning(2, 5) + "f")
  expect question.contains("Move Boss above Urgent?") and question.count("→") == 1
  expect question.contains("Budget due today Work → Urgent")
  _ = shown.press("y")
  expect order_of(shown).contains("Work,  Boss,  Urgent,  Work mail")
}

test "a pin that no move can meet is saved, and taking it off restores the file" {
  save_example("")
  var shown = first_screen()
  expect shown.press(pinning(6, 4) + "f").contains("No single move files it in Travel")

  Stdin.after(1s, pinning(6, 4) + "fq")
  line = `"Mum <mum@home.example>" "Photos from Sunday" "Travel"`
  expect main() == 0 and Fs.files["rules"] == concat([example.rules, "[pins]\n{line}\n"])
  expect first_screen().lines.any(row => row.contains("Messages (8), 1 misfiled"))

  Stdin.after(1s, "mpq")
  expect main() == 0 and Fs.files["rules"] == example.rules
}

test "a thief is moved down if that refiles less, and one pin covers two samples" {
  run_as_written()
  shop = "Shop: if sender contains shop then file Shop\n"
  bank = "Bank: if sender contains bank then file Bank\n"
  invoices = "Bills: if subject contains invoice then file Bills\n"
  io.save("rules", shop + bank + invoices)
  letters = [("a@shop", "Invoice 1"), ("b@bank", "Invoice 2"), ("a@shop", "INVOICE 1")]
  io.save(
    "mail",
    letters
      .map(((from, subject)) => { "From x\nFrom: {from}.example\nSubject: {subject}\n\n" })
      .join(""),
  )

  var shown = first_screen()
  expect shown.press(pinning(0, 2)).contains("Messages (3), 2 misfiled")
  question = shown.press("f")
  expect question.contains("Move Shop below Bills?") and question.contains("It refiles 2 messages:")

  Stdin.after(1s, pinning(0, 2) + "fyq")
  saved_pin = "[pins]\n" + `"a@shop.example" "Invoice 1" "Bills"` + "\n"
  expect main() == 0 and io.read_text("rules") == bank + invoices + shop + saved_pin
}

// The keys that select the rule in `row`, while the rules have the focus.
fn selecting(row: Size) -> Text { home + down.repeat(row) }

fn example_screen() -> Screen {
  save_example("")
  first_screen()
}

const work = "Work,  Urgent,  Boss,  Work mail"
const example_order = "Spam,Bulk mail,Newsletters,{work},Invoices,Travel"

test "there's nothing to undo at first, or after a move with nowhere to go" {
  var shown = example_screen()
  expect shown.press("u").contains("Nothing to undo.")
  expect shown.press("K").contains("already first")
  expect shown.press("u").contains("Nothing to undo.")
}

test "two moves are undone in turn, each showing what it refiled, and then nothing is saved" {
  var shown = example_screen()
  keys = selecting(7) + "KK" + selecting(0) + "u"
  expect shown.press(keys).contains("Undid the move of Invoices. 2 messages changed folder.")
  expect order_of(shown) == "Spam,Bulk mail,Newsletters,Invoices,{work},Travel"
  expect shown.state.selected_rule == 3
  marked = shown.message_rows().filter(row => row.contains("←"))
  expect marked.map(row => row.split('|').get(1)) == ["Your invoice for December", "Invoice 20417"]
  expect marked.all(row => row.ends_with("|Newsletters ← Invoices"))
  for index in [3, 0, 3] {
    _ = shown.press("n")
    expect shown.state.selected_message == index
  }

  second = shown.press("u")
  expect second.contains("Undid the move of Invoices. No message changed folder.")
  expect not second.contains("←") and order_of(shown) == example_order
  expect shown.press("u").contains("Nothing to undo.")

  Stdin.after(1s, keys + "uuq")
  expect main() == 0 and Fs.files["rules"] == example.rules and Log.lines.is_empty()
}

test "a rule that was taken out of a shared test goes back to its place there" {
  var shown = example_screen()
  _ = shown.press(selecting(4) + "H")
  expect order_of(shown).contains("Work,  Boss,  Work mail,Urgent")
  _ = shown.press("u")
  expect order_of(shown) == example_order and shown.state.selected_rule == 4
}

test "a move after an undo doesn't lose the moves before it, or bring back the one undone" {
  var shown = example_screen()
  _ = shown.press(selecting(8) + "K" + selecting(5) + "Ku")
  expect order_of(shown) == "Spam,Bulk mail,Newsletters,{work},Travel,Invoices"
  expect shown.message_rows()[2].starts_with("|Budget due today|")
  expect shown.message_rows()[2].ends_with("|Work ← Urgent")
  expect shown.press(selecting(0) + "Ju").contains("Undid the move of Spam.")
  expect shown.press("u").contains("Undid the move of Travel. No message changed folder.")
  expect shown.press("u").contains("Nothing to undo.") and order_of(shown) == example_order
}

test "one u undoes a whole fix, and doesn't bring back a pin" {
  var shown = example_screen()
  _ = shown.press(pinning(0, 1) + "fyp")
  expect order_of(shown).starts_with("Spam,Bulk mail,Invoices,Newsletters,")
  expect shown.press("u").contains("Undid the move of Invoices. 2 messages changed folder.")
  expect order_of(shown) == example_order and shown.state.selected_rule == 7
  expect shown.message_rows()[0].starts_with("|Your invoice for December|")
  expect shown.message_rows()[0].ends_with("|Newsletters ← Invoices")
  expect shown.press("u").contains("Nothing to undo.")
}

test "undoing a fix asks first while its message is pinned, and a declined fix isn't a move" {
  var shown = example_screen()
  expect shown.press(pinning(0, 1) + "fnu").contains("Nothing to undo.")
  question = shown.press("fyu")
  expect question.contains("Undoing the move of Invoices would change:")
  expect question.contains("Your invoice for December Invoices → Newsletters (pinned to Invoices)")
  expect shown.press("y").contains("Messages (8), 1 misfiled") and order_of(shown) == example_order
}

test "a move that was declined isn't undone" {
  var shown = example_screen()
  expect shown.press("p" + selecting(7) + "KK").contains("Refile 1 pinned message?")
  expect shown.press("nu").contains("Undid the move of Invoices.")
  expect order_of(shown) == example_order and shown.press("u").contains("Nothing to undo.")
}

test "a pin that's added after a move outlasts its undo, and is saved" {
  var shown = example_screen()
  keys = selecting(8) + "K\t{down.repeat(6)}pu"
  expect shown.press(keys).contains("● Photos from Sunday") and order_of(shown) == example_order

  Stdin.after(1s, keys + "q")
  line = `"Mum <mum@home.example>" "Photos from Sunday" "Inbox"`
  expect main() == 0 and Fs.files["rules"] == concat([example.rules, "[pins]\n{line}\n"])
}

test "the next run starts with nothing to undo" {
  save_example("")
  Stdin.after(1s, selecting(8) + "Kq")
  expect main() == 0
  var shown = first_screen()
  expect shown.press("u").contains("Nothing to undo.")
  expect order_of(shown) == "Spam,Bulk mail,Newsletters,{work},Travel,Invoices"
}

const office = "Work: if sender contains @office.example\n"
const boss = "Boss: if sender is dana@office.example then label boss\n"
const switched_off = "# Rest: file Work\n"
const invoice_rule = "Invoices: if subject contains invoice then file Invoices\n"
const office_rules = "{office}  {boss}  {switched_off}"

// The file after a run with these keys on the example's mail.
fn saved_after(rules: Str, keys: Str) -> Text {
  save_example("")
  io.save("rules", rules)
  Stdin.after(1s, keys + "q")
  expect main() == 0
  io.read_text("rules")
}

test "saving a pin leaves a rule that's switched off under its shared test" {
  (rules, folder) = each((office_rules + invoice_rule, "Invoices"), (Text(office_rules), "Inbox"))
  line = `"Cloudbox <no-reply@cloudbox.example>" "Your invoice for December"`
  expect saved_after(rules, "p") == "{rules}[pins]\n{line} \"{folder}\"\n"
}

test "a rule that's switched off moves with its shared test, in one run and the next" {
  moved = saved_after(office_rules + invoice_rule, selecting(2) + "K")
  expect moved == invoice_rule + office_rules
  expect saved_after(moved, selecting(1) + "K") == office_rules + invoice_rule
}

test "a rule that's switched off stays under its shared test, whatever goes in or out" {
  rules = office_rules + invoice_rule
  expect saved_after(rules, selecting(2) + "K{down}L")
    == "{invoice_rule}  {office}    {boss}    {switched_off}"
  expect saved_after(rules, selecting(1) + "H") == "{office}  {switched_off}{boss}{invoice_rule}"
  expect saved_after(rules, selecting(2) + "L")
    == "{office}  {boss}  {invoice_rule}  {switched_off}"
}

test "a verdict or a pin's notice goes when another message is selected" {
  var shown = example_screen()
  verdict = "No single move files it in Travel"
  expect shown.press(pinning(0, 1) + "\t" + pinning(6, 4) + "f").contains(verdict)
  expect not shown.press("m").contains(verdict) and shown.state.selected_message == 0

  pinned = "Pinned. You'll be asked before it leaves Junk."
  expect shown.press(selecting(5) + "p").contains(pinned)
  expect not shown.press(down).contains(pinned)
}

test "the line about a move stays while its messages are visited" {
  var shown = example_screen()
  expect shown.press(selecting(7) + "KKnn").contains("Moved Invoices. 2 messages changed folder.")
}

test "a Maildir that never stands still is refused, and so is any other folder" {
  run_as_written()
  save_letter("md/cur/0", "Hello")
  source = each("md", "md/cur")
  Env.arguments = ["rules", source]
  Stdin.after(100s, "q")
  (code, _) = tasks.all(main, () => {
    for number in 0..1000 {
      io.rename("md/cur/{number}", "md/cur/{number + 1}", durable: false)
      _ = tasks.sleep(5ms)
    }
  })

  expect code == 1 and has_logged("\"{source}\" changed while it was read")
}
