// Undo as a user meets it, on the screen and in the file that's saved.
import ./example { Letter, RuleRow, pin_line, pinning, selecting_message, selecting_rule }
import ./main { example_screen, first_screen, run_typing, save_example }

with main

const work = "Work,  Urgent,  Boss,  Work mail"
const example_order = "Spam,Bulk mail,Newsletters,{work},Invoices,Travel"

test "there's nothing to undo at first, or after a move with nowhere to go" {
  var shown = example_screen()
  expect shown.press("u").contains("Nothing to undo.")
  expect shown.press("K").contains("already first")
  expect shown.press("u").contains("Nothing to undo.")
}

test "two moves are undone in turn, each showing what it refiled, and then nothing is saved" {
  var shown = example_screen()
  keys = selecting_rule(:invoices) + "KK" + selecting_rule(:spam) + "u"
  expect shown.press(keys).contains("Undid the move of Invoices. 2 messages changed folder.")
  expect shown.rule_names() == "Spam,Bulk mail,Newsletters,Invoices,{work},Travel"
  expect shown.state.selected_rule == 3
  marked = shown.message_rows().filter(row => row.contains("←"))
  expect marked.map(row => row.split('|').get(1)) == ["Your invoice for December", "Invoice 20417"]
  expect marked.all(row => row.ends_with("|Newsletters ← Invoices"))
  for letter in [Letter.invoice_20417, Letter.december, Letter.invoice_20417] {
    _ = shown.press("n")
    expect shown.state.selected_message == Int(letter)
  }

  second = shown.press("u")
  expect second.contains("Undid the move of Invoices. No message changed folder.")
  expect not second.contains("←") and shown.rule_names() == example_order
  expect shown.press("u").contains("Nothing to undo.")

  expect run_typing(keys + "uuq") == 0
    and Fs.files["rules"] == example.rules
    and Log.lines.is_empty()
}

test "a rule that was taken out of a shared test goes back to its place there" {
  var shown = example_screen()
  _ = shown.press(selecting_rule(:urgent) + "H")
  expect shown.rule_names().contains("Work,  Boss,  Work mail,Urgent")
  _ = shown.press("u")
  expect shown.rule_names() == example_order and shown.state.selected_rule == Int(RuleRow.urgent)
}

test "a move after an undo doesn't lose the moves before it, or bring back the one undone" {
  var shown = example_screen()
  _ = shown.press(selecting_rule(:travel) + "K" + selecting_rule(:boss) + "Ku")
  expect shown.rule_names() == "Spam,Bulk mail,Newsletters,{work},Travel,Invoices"
  expect shown.message_rows()[2].starts_with("|Budget due today|")
  expect shown.message_rows()[2].ends_with("|Work ← Urgent")
  expect shown.press(selecting_rule(:spam) + "Ju").contains("Undid the move of Spam.")
  expect shown.press("u").contains("Undid the move of Travel. No message changed folder.")
  expect shown.press("u").contains("Nothing to undo.") and shown.rule_names() == example_order
}

test "one u undoes a whole fix, and doesn't bring back a pin" {
  var shown = example_screen()
  _ = shown.press(pinning(:december, to: :invoices) + "fyp")
  expect shown.rule_names().starts_with("Spam,Bulk mail,Invoices,Newsletters,")
  expect shown.press("u").contains("Undid the move of Invoices. 2 messages changed folder.")
  expect shown.rule_names() == example_order and shown.state.selected_rule == Int(RuleRow.invoices)
  expect shown.message_rows()[0].starts_with("|Your invoice for December|")
  expect shown.message_rows()[0].ends_with("|Newsletters ← Invoices")
  expect shown.press("u").contains("Nothing to undo.")
}

test "undoing a fix asks first while its message is pinned, and a declined fix isn't a move" {
  var shown = example_screen()
  expect shown.press(pinning(:december, to: :invoices) + "fnu").contains("Nothing to undo.")
  question = shown.press("fyu")
  expect question.contains("Undoing the move of Invoices would change:")
  expect question.contains("Your invoice for December Invoices → Newsletters (pinned to Invoices)")
  expect shown.press("y").contains("Messages (8), 1 misfiled")
    and shown.rule_names() == example_order
}

test "a move that was declined isn't undone" {
  var shown = example_screen()
  expect shown.press("p" + selecting_rule(:invoices) + "KK").contains("Refile 1 pinned message?")
  expect shown.press("nu").contains("Undid the move of Invoices.")
  expect shown.rule_names() == example_order and shown.press("u").contains("Nothing to undo.")
}

test "a pin that's added after a move outlasts its undo, and is saved" {
  var shown = example_screen()
  keys = selecting_rule(:travel) + "K\t{selecting_message(:photos)}pu"
  expect shown.press(keys).contains("● Photos from Sunday") and shown.rule_names() == example_order

  expect run_typing(keys + "q") == 0
  expect Fs.files["rules"] == concat([example.rules, "[pins]\n", pin_line(:photos, "Inbox")])
}

test "the next run starts with nothing to undo" {
  save_example()
  expect run_typing(selecting_rule(:travel) + "Kq") == 0
  var shown = first_screen()
  expect shown.press("u").contains("Nothing to undo.")
  expect shown.rule_names() == "Spam,Bulk mail,Newsletters,{work},Travel,Invoices"
}
