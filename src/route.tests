import ./rules_file

fn route_by(rules: Str) -> Route {
  sample = Message.new("Acme Billing <billing@acme.example>", "Your monthly INVOICE")
  replay(rules_file.parse(rules).0.entries, sample)
}

fn matches(test: Str) -> Bool { route_by("A: if {test}").matched == [true] }

test "a rule tests the sender or the subject, whatever their case" {
  expect matches("subject contains invoice") and not matches("subject contains acme")
  expect matches(`subject is "your monthly invoice"`) and not matches("subject is invoice")
  expect matches(`sender contains "ACME billing"`) and matches("sender contains @acme.example")
  expect matches("sender is Billing@acme.example") and not matches("sender is acme.example")
  expect not matches("subject contains invoice and sender contains bank")
}

test "a rule sees only the labels that were added before its turn" {
  expect route_by("Tag: label money\nBills: if label is Money then file Bills").folder == "Bills"
  expect route_by("Bills: if label is money then file Bills\nTag: label money").folder == "Inbox"
  expect route_by("Own: if label is money then label money, file Bills").folder == "Inbox"
}

test "a nested rule has to pass every test that it's under" {
  rules = """
    Acme: if sender contains acme
      Sales: if subject contains sale
        Deep: file Sales
      Bills: label bill
    Bank: if sender contains bank
      Other: file Bank
    Rest: if label is bill then file Bills
    """
  expect route_by(rules).matched == [true, false, false, true, false, false, true]
  expect route_by(rules).folder == "Bills"
}

test "the first rule to file a message keeps it" {
  expect route_by("News: file News\nBills: file Bills")
    == Route { matched: [true, true], stopped_by: none, filed_by: 0, folder: "News" }
}

test "nothing is filed after a stop, even one that's nested" {
  expect route_by("Acme: if sender contains acme\n  Halt: stop\nBills: file Bills")
    == Route { matched: [true, true, true], stopped_by: 1, filed_by: none, folder: "Inbox" }
  expect route_by("Bills: file Bills, stop").folder == "Bills"
}

test "any kind of space in a test matches any kind in a message" {
  spaces = ["\t", " ", "\u{a0}", "\u{2009}", "\u{202f}", "\u{3000}"]
  (typed, sent) = (spaces[each(0..6)], spaces[each(0..6)])
  check = each("sender contains", "subject contains", "subject is")
  entries = rules_file.parse("A: if {check} \"Ann{typed}Lee\" then file A").0.entries
  expect replay(entries, Message.new("Ann{sent}Lee <a@x.example>", "Ann{sent}Lee")).folder == "A"
  expect replay(entries, Message.new("AnnLee <a@x.example>", "AnnLee")).folder == "Inbox"
}

test "an apostrophe is a letter in a name, later in a word and inside straight double quotes" {
  rule = `Mum's: if subject contains January's and subject contains "'sale'" then file Mum`
  entries = rules_file.parse(rule).0.entries
  expect replay(entries, Message.new("", "January's 'sale'")).folder == "Mum"
  expect replay(entries, Message.new("", "January's sale")).folder == "Inbox"
}
