// Pins and fixes as a user meets them, on the screen and in the file that's saved.
import io
import ./example { Letter, pin_line, pinning, selecting_message, selecting_rule }
import ./main { example_screen, first_screen, run_typing, save_example }
import ./screen { down, escape }

with main

test "the example's invoice is pinned where it belongs, and fixed" {
  var shown = example_screen()
  before = shown.rule_names()
  _ = shown.press("w")
  expect shown.dialog_text("Where").contains("InboxInvoicesJunkNewslettersTravelUrgentWorkEnter")
  expect shown.press("{down}\r").contains("Messages (8), 1 misfiled")

  question = shown.press("f")
  expect question.contains("Move Invoices above Newsletters?")
  expect question.contains("It refiles 2 messages:") and question.count("→") == 2
  expect question.contains("Your invoice for December Newsletters → Invoices (pinned to Invoices)")
  expect question.contains("Invoice 20417 Newsletters → Invoices │")
  expect shown.press("K\rpwfq").contains("Move Invoices above")
  expect shown.press(each("n", escape)).contains("1 misfiled") and shown.rule_names() == before

  after = shown.press("fy")
  expect after.contains("Moved Invoices. 2 messages changed folder.")
  expect not after.contains("misfiled") and shown.state.sorter.pending is none
  expect shown.rule_names().starts_with("Spam,Bulk mail,Invoices,Newsletters,")
  expect shown.state.selected_rule == 2
  for letter in [Letter.invoice_20417, Letter.december, Letter.invoice_20417] {
    _ = shown.press("n")
    expect shown.state.selected_message == Int(letter)
  }

  expect run_typing(pinning(:december, to: :invoices) + "fyq") == 0
  expect Fs.files["rules"].ends_with("\n[pins]\n" + pin_line(:december, "Invoices"))
  expect first_screen().message_rows()[0].starts_with("●|Your invoice for December|")
}

test "another pin is in the way of a fix, and stays as it was after a move by hand" {
  var shown = example_screen()
  refusal = shown.press(
    pinning(:december, to: :invoices)
      + selecting_message(:invoice_20417)
      + "p"
      + selecting_message(:december)
      + "f"
  )
  expect refusal.contains("other pins are in the way") and not refusal.contains("No single move")
  expect shown.press("\t{selecting_rule(:invoices)}K").contains("Moved Invoices.")

  question = shown.press("K")
  expect question.contains("Your invoice for December Newsletters → Invoices (pinned to Invoices)")
  expect question.contains("Invoice 20417 Newsletters → Invoices (pinned to Newsletters)")
  expect shown.press("y").contains("Messages (8), 1 misfiled")
  expect shown.press("m").contains("Misfiled: it's pinned to Newsletters")
  expect shown.state.selected_message == Int(Letter.invoice_20417)
}

test "a nested rule is fixed within its shared test" {
  var shown = example_screen()
  question = shown.press(pinning(:budget, to: :urgent) + "f")
  expect question.contains("Move Boss above Urgent?") and question.count("→") == 1
  expect question.contains("Budget due today Work → Urgent")
  _ = shown.press("y")
  expect shown.rule_names().contains("Work,  Boss,  Urgent,  Work mail")
}

test "a thief is moved down if that refiles less, and one pin covers two samples" {
  run_as_written()
  shop = "Shop: if sender contains shop then file Shop\n"
  bank = "Bank: if sender contains bank then file Bank\n"
  invoices = "Bills: if subject contains invoice then file Bills\n"
  io.save("rules", shop + bank + invoices)
  letters = [("a@shop", "Invoice 1"), ("b@bank", "Invoice 2"), ("a@shop", "INVOICE 1")]
  io.save(
    "mail",
    letters
      .map(((from, subject)) => { "From x\nFrom: {from}.example\nSubject: {subject}\n\n" })
      .join(""),
  )

  // w lists Inbox, Bank, Bills and Shop.
  pin_first_to_bills = "\tw{down}{down}\r"
  var shown = first_screen()
  expect shown.press(pin_first_to_bills).contains("Messages (3), 2 misfiled")
  question = shown.press("f")
  expect question.contains("Move Shop below Bills?") and question.contains("It refiles 2 messages:")

  expect run_typing(pin_first_to_bills + "fyq") == 0
  saved_pin = "[pins]\n" + `"a@shop.example" "Invoice 1" "Bills"` + "\n"
  expect io.read_text("rules") == bank + invoices + shop + saved_pin
}

test "a pin that no move can meet is saved, and taking it off restores the file" {
  var shown = example_screen()
  expect shown.press(pinning(:photos, to: :travel) + "f")
    .contains("No single move files it in Travel")

  expect run_typing(pinning(:photos, to: :travel) + "fq") == 0
  expect Fs.files["rules"] == concat([example.rules, "[pins]\n", pin_line(:photos, "Travel")])
  expect first_screen().lines.any(row => row.contains("Messages (8), 1 misfiled"))

  expect run_typing("mpq") == 0 and Fs.files["rules"] == example.rules
}

test "a pin that covers no sample is reported and kept, and printed after Ctrl-C" {
  old_pin = "[pins]\n" + `"" "Re: \"old\" news" "Gone"` + "\n"
  save_example(old_pin)
  var shown = first_screen()
  expect not shown.press("").contains("misfiled")
  _ = shown.press("r")
  expect shown.dialog_text("Report").contains(`Pinsthatcovernosample“Re:"old"news”`)

  both = concat([example.rules, old_pin, pin_line(:december, "Newsletters")])
  if each(true, false) {
    expect run_typing("pq") == 0 and Fs.files["rules"] == both
  } else {
    expect run_typing("p\x03") == 130 and Fs.files["rules"] == concat([example.rules, old_pin])
    expect Stdout.out.ends_with(both)
  }
}

test "a message that's loaded twice has one pin" {
  save_example()
  var shown = first_screen(["mail", "mail"])
  expect shown.press("p").contains("Messages (16)")
  marked = shown.message_rows().filter(row => row.starts_with("●"))
  expect marked.size == 2 and marked.all(row => row.contains(Letter.december.subject))

  Env.arguments = ["rules", "mail", "mail"]
  expect run_typing("pq") == 0
  expect Fs.files["rules"]
    == concat([example.rules, "[pins]\n", pin_line(:december, "Newsletters")])
}

test "f and w each say what came of them, and the line about a declined fix stays" {
  var shown = example_screen()
  _ = shown.press("f")
  expect shown.notice() == "It isn't pinned, so it isn't misfiled. Press w to say where it belongs."
  _ = shown.press(pinning(:december, to: :invoices))
  expect shown.notice() == "Pinned to Invoices, so it's misfiled."
  _ = shown.press("fn")
  expect shown.notice() == "The order is unchanged."
  _ = shown.press(down)
  expect shown.state.selected_message == Int(Letter.bulbs)
  expect shown.notice() == "The order is unchanged."
  _ = shown.press("\t" + pinning(:december, to: :newsletters))
  expect shown.notice() == "Pinned to Newsletters."
}

test "a verdict or a pin's notice goes when another message is selected" {
  var shown = example_screen()
  verdict = "No single move files it in Travel"
  expect shown.press(pinning(:december, to: :invoices) + "\t" + pinning(:photos, to: :travel) + "f")
    .contains(verdict)
  expect not shown.press("m").contains(verdict)
  expect shown.state.selected_message == Int(Letter.december)

  pinned = "Pinned. You'll be asked before it leaves Junk."
  expect shown.press(selecting_message(:cruise) + "p").contains(pinned)
  expect not shown.press(down).contains(pinned)
}

test "the line about a move stays while its messages are visited" {
  var shown = example_screen()
  expect shown.press(selecting_rule(:invoices) + "KKnn")
    .contains("Moved Invoices. 2 messages changed folder.")
}
