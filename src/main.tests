// How a run starts, ends and saves, on the machine in main.fakes. Nearly all of these tests run the
// real main. The last two on saves that go wrong call `keep_order`, so that they can disturb it.
import file_details
import sim
import tasks
import ./example { pin_line, selecting_rule }
import ./screen { down }
import ./sources { save_letter }

with main

const pin = "[pins]\n\"\" \"Monthly invoice\" \"News\"\n"

// Starting and ending

test "q quits, and the terminal is put back" {
  run_as_written()  // If the q were lost, the program would rightly keep running.
  expect run_typing("q") == 0 and Terminal.mode is :normal
  expect Stdout.out.contains("Monthly invoice")
}

test "the terminal is put back after SIGTERM" {
  run_as_written()
  Stdin.after(1s, "J")
  Signals.after(2s, :term)
  _ = main()
  expect Terminal.mode is :normal and Signals.exit_signal == :term
  expect Fs.files["rules"] == concat([news, bills]) and Stdout.out.ends_with(bills + news)
}

test "Ctrl-C isn't a success, and prints the new order without saving it" {
  run_as_written()
  expect run_typing("J\x03") == 130 and Fs.files["rules"] == concat([news, bills])
  expect Stdout.out.ends_with(bills + news)
}

test "Ctrl-C prints a new pin below the rules, and says that it wasn't saved" {
  save_example()
  expect run_typing("p\x03") == 130 and Fs.files["rules"] == example.rules
  printed = concat([example.rules, "[pins]\n", pin_line(:december, "Newsletters")])
  expect Stdout.out.ends_with(printed)
  expect Log.lines == ["mailsort: the change of pins wasn't saved, so it's printed above"]
}

test "it says so if there's no terminal" {
  Terminal.attached = false
  expect main() == 1 and has_logged("can't use the terminal")
}

test "a wrong command line exits with 2" {
  Env.arguments = if each(true, false) { ["rules"] } else { ["--fast", "rules", "mail"] }
  expect main() == 2
}

test "every source's messages are loaded, in the order that they're named" {
  run_as_written()
  io.make_folders("inbox")
  io.save("inbox/a.mbox", "From a\nSubject: Second\n\nFrom b\nSubject: Third\n")
  io.save("inbox/b.eml", "Subject: Fourth\n")
  io.save("empty", "")
  io.save("last.eml", "Subject: Fifth\n")
  Env.arguments = ["rules", "mail", "inbox", "empty", "last.eml"]
  expect run_typing("q") == 0 and Stdout.out.contains("Messages (5)")

  places = ["Monthly invoice", "Second", "Third", "Fourth", "Fifth"].map(subject => {
    Stdout.out.cut_bytes(subject).0.size
  })

  expect places.is_sorted() and places[4] < Stdout.out.size
}

// Input that's refused

test "bad input is refused before the screen opens" {
  run_as_written()
  (name, contents, complaint) = each(
    ("rules", "A: stop\nB: shred", `"rules", line 2: expected an action`),
    ("rules", "# nothing", `"rules" has no rules`),
    ("mail", "milk and eggs", `"mail" isn't mail`),
    ("mail", "", "there are no sample messages"),
  )
  Fs.files[name] = concat([contents])
  expect main() == 1 and has_logged(complaint) and Stdout.out.is_empty()
}

test "a missing file is named" {
  run_as_written()
  name = each("rules", "mail")
  _ = Fs.files.swap_remove(name)
  expect main() == 1 and has_logged("\"{name}\": no such file")
}

test "rules that aren't UTF-8 are refused, since saving would change them" {
  run_as_written()
  Fs.files["rules"] = concat(["Caf", [0xe9], ": stop\n"])
  expect main() == 1 and has_logged(`"rules" isn't UTF-8`)
}

test "the wrong quotes are refused, with their line" {
  run_as_written()
  line = each(
    "A: if subject contains 'invoice' then stop",
    "A: if subject contains “your invoice” then stop",
    "A: label ‘money’",
    "A: file “Bills”",
  )
  io.save("rules", "# A comment\n{line}\n")
  expect run_typing("q") == 1 and has_logged("line 2") and has_logged("straight double quotes")
}

test "a bad line among the pins is refused, with its number" {
  line = each(`"A" "B" "D"`, `"x" "y"`, `"x" "y" ""`, "Late: file Late")
  save_example("[pins]\n\"a\" \"b\" \"C\"\n{line}\n")
  expect main() == 1 and has_logged("line 17")
}

test "one bad source is an error, wherever it's named" {
  run_as_written()
  io.make_folders("inbox")
  io.save("inbox/a.eml", "Subject: one\n")
  io.save("inbox/list.txt", "milk and eggs\n")
  (bad, complaint) = each(("inbox", `list.txt" isn't mail`), ("gone", `"gone": no such file`))
  Env.arguments = if each(true, false) { ["rules", bad, "mail"] } else { ["rules", "mail", bad] }
  expect main() == 1 and has_logged(complaint) and Stdout.out.is_empty()
}

test "any other folder whose mail is all in subfolders is refused" {
  run_as_written()
  save_letter("hello", "Hello")
  save_letter("archive/2026/1.eml", "Invoice 1")
  Env.arguments = ["rules", "hello", "archive"]
  expect run_typing("q") == 1 and has_logged(`"archive"`) and has_logged("subfolders aren't read")
}

test "a draft with no From or Subject in a Maildir is refused, by its name" {
  run_as_written()
  Fs.write_file("md/cur/1", "Subject: Hello")
  Fs.write_file("md/cur/2", "To: a@b.example")
  Env.arguments = ["rules", "md"]
  expect run_typing("q") == 1 and Stdout.out.is_empty()
  expect Log.lines == [`mailsort: "md/cur/2" isn't mail: it has no From or Subject header`]
}

test "empty mailboxes are an error if there are no other samples" {
  run_as_written()
  io.save("file", "")
  for name in ["folder", "md/cur", "md/new", "md/tmp"] { Fs.folders[name] = true }
  Env.arguments = ["rules", "file", "folder", "md"]
  expect main() == 1 and has_logged("there are no sample messages")
}

test "a Maildir that never stands still is refused, and so is any other folder" {
  run_as_written()
  save_letter("md/cur/0", "Hello")
  source = each("md", "md/cur")
  Env.arguments = ["rules", source]
  Stdin.after(100s, "q")
  (code, _) = tasks.all(main, () => {
    for number in 0..1000 {
      io.rename("md/cur/{number}", "md/cur/{number + 1}", durable: false)
      _ = tasks.sleep(5ms)
    }
  })

  expect code == 1 and has_logged("\"{source}\" changed while it was read")
}

// What's saved

test "q saves the final order" {
  run_as_written()
  expect run_typing("Jq") == 0 and Fs.files["rules"] == concat([bills, news])
}

test "q saves a change of pins, with the order as it was" {
  run_as_written()
  (before, after) = each(("", pin), (pin, ""))
  Fs.files["rules"] = concat([news, bills, before])
  expect run_typing("pq") == 0 and Fs.files["rules"] == concat([news, bills, after])
  expect has_logged("saved the change of pins")
}

test "a save keeps the file's heading, ending, indentation and line endings" {
  run_as_written()
  Fs.files["rules"] = concat(["# Top\r\n\r\nA: stop\r\n\tB: stop\r\nC: stop\r\n# End\r\n"])
  expect run_typing("Jq") == 0
  expect Fs.files["rules"] == "# Top\r\n\r\nC: stop\r\nA: stop\r\n\tB: stop\r\n# End\r\n"
}

test "a save goes through a symbolic link, which stays a link" {
  save_example()
  file_details.make_symlink("rules", "link")
  Env.arguments = ["link", "mail"]
  expect run_typing(selecting_rule(:bulk_mail) + "Kq") == 0
  expect file_details.link_target("link") == "rules"
  expect first_screen().rule_names().starts_with("Bulk mail,Spam,Newsletters,")
}

test "a move with nowhere to go says why, and leaves nothing to save" {
  var shown = example_screen()
  expect shown.press("H").contains("It isn't nested.")
  expect shown.press("L").contains("There's no rule above it at its level to nest it under.")
  expect shown.press(selecting_rule(:travel) + "J").contains("It's already last at its level.")

  expect run_typing("HL{selecting_rule(:travel)}Jq") == 0 and Fs.files["rules"] == example.rules
  expect Log.lines.is_empty() and not Stdout.out.contains("# Rules take their turns")
}

test "a file whose order ends up the same isn't rewritten" {
  run_as_written()
  Fs.files["rules"] = concat(["A  :  stop\nB:stop"])
  expect run_typing("JKq") == 0 and Fs.files["rules"] == "A  :  stop\nB:stop"
}

test "a file whose pins end up the same isn't rewritten" {
  run_as_written()
  text = "A  :  file News\n{pin}\n\"x\"  \"y\"  \"Z\""
  io.save("rules", text)
  expect run_typing(each("q", "ppq", "w\x1b[B\rq")) == 0 and io.read_text("rules") == text
}

test "a move that wasn't confirmed isn't saved" {
  run_as_written()
  Fs.files["rules"] = concat([news, bills, pin])
  Stdin.after(1s, "J")
  Stdin.after(2s, each("nq", "\x03"))
  _ = main()
  expect Stdout.out.contains("Refile") and Log.lines.is_empty()
  expect Fs.files["rules"] == concat([news, bills, pin])
}

// Saves that go wrong

test "an order that can't be saved is printed" {
  run_as_written()
  Fs.free_bytes = 0
  expect run_typing("Jq") == 1 and Fs.files["rules"] == concat([news, bills])
  expect Stdout.out.ends_with(bills + news) and has_logged("can't save")
}

test "pins that can't be saved are printed, with no command for the terminal" {
  run_as_written()
  io.save("mail", "Subject: =?utf-8?Q?a=1B[2J=0Ab=C2=9B=07?=\n")
  Fs.free_bytes = 0
  expect run_typing("pq") == 1 and has_logged("can't save the change of pins")
  expect Stdout.out.ends_with(news + bills + "[pins]\n" + `"" "a�[2J b��" "Inbox"` + "\n")
}

test "an edit that was made meanwhile isn't overwritten" {
  run_as_written()
  loaded = load_rules("rules")
  io.save("rules", "Edited: stop\n")
  expect keep_order(
    "rules",
    loaded,
    rules_file.parse(bills + news).0,
    loaded.pins,
    :quit,
  ) fails Failure { .. }
  expect Fs.files["rules"] == "Edited: stop\n" and Stdout.out == bills + news
}

test "whatever fails during a save, the file holds the old order or the new one" {
  loaded = load_rules("rules")
  reordered = rules_file.parse(bills + news).0
  simulate(() => sim.with_crashes(() => {
    keep_order("rules", loaded, reordered, loaded.pins, :quit) catch _ {}  // It may fail.
  }))

  Disk.restart(Sim.below(9))
  held = Fs.files["rules"]
  expect held == concat([bills, news])
    or (not has_logged("saved the new order") and held == concat([news, bills]))
}

// Saving a rule that's switched off by a comment

const office = "Work: if sender contains @office.example\n"
const boss = "Boss: if sender is dana@office.example then label boss\n"
const switched_off = "# Rest: file Work\n"
const invoice_rule = "Invoices: if subject contains invoice then file Invoices\n"
const office_rules = "{office}  {boss}  {switched_off}"

// The keys that select a rule in `office_rules + invoice_rule`.
const to_boss = down
const to_invoices = down + down

// The file after a run with these keys on the example's mail.
fn saved_after(rules: Str, keys: Str) -> Text {
  save_example()
  io.save("rules", rules)
  expect run_typing(keys + "q") == 0
  io.read_text("rules")
}

test "saving a pin leaves a rule that's switched off under its shared test" {
  (rules, folder) = each((office_rules + invoice_rule, "Invoices"), (Text(office_rules), "Inbox"))
  expect saved_after(rules, "p") == "{rules}[pins]\n{pin_line(:december, folder)}"
}

test "a rule that's switched off moves with its shared test, in one run and the next" {
  moved = saved_after(office_rules + invoice_rule, to_invoices + "K")
  expect moved == invoice_rule + office_rules
  expect saved_after(moved, down + "K") == office_rules + invoice_rule
}

test "a rule that's switched off stays under its shared test, whatever goes in or out" {
  rules = office_rules + invoice_rule
  expect saved_after(rules, "{to_invoices}K{down}L")
    == "{invoice_rule}  {office}    {boss}    {switched_off}"
  expect saved_after(rules, to_boss + "H") == "{office}  {switched_off}{boss}{invoice_rule}"
  expect saved_after(rules, to_invoices + "L") == "{office}  {boss}  {invoice_rule}  {switched_off}"
}
