import ./rules_file

fn late(text: Str, turn: Size) -> List<LateLabel> {
  rules = rules_file.parse(text).0
  sample = Message.new("ann@x.example", "Invoice")
  find(rules, turn, sample, route.replay(rules.entries, sample))
}

test "a label that's added after its test is late" {
  expect late("Bills: if label is money then file Bills\nTag: label money", 0)
    == [LateLabel { label: "money", added_by: 1 }]
  expect late("Tag: label money\nBills: if label is money then file Bills\nAgain: label money", 1)
    == []
}

test "a label can be late for a shared test" {
  expect late("Money: if label is money\n  Bills: file Bills\nTag: label money", 1)
    == [LateLabel { label: "money", added_by: 2 }]
}

test "every shared test counts, however far up it is" {
  nested =
    "\n  A: if sender contains ann\n    B: if subject is invoice\n      Bills: if label is due"
  tags = "\nTag: label money\nDue: label due"
  expect late("Money: if label is money" + nested + tags, 3)
    == [LateLabel { label: "due", added_by: 5 }, LateLabel { label: "money", added_by: 4 }]
  expect late("Bob: if sender is bob" + nested + tags, 3) == []
}

test "a label isn't blamed if the rule would miss the message anyway" {
  expect late("Bills: if label is money and sender is bob then stop\nTag: label money", 0) == []
  expect late("Bills: if label is money and label is due then stop\nTag: label money", 0) == []
  expect late("Bills: if label is money then stop\nTag: if sender is bob then label money", 0) == []
}
