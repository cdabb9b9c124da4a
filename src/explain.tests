import ./rules_file

fn sample_replay() -> Replay {
  rules = """
    Due: if label is money then label due
    News: if subject contains monthly then file News
    Acme: if sender is acme@x.example
      Tag: if subject contains invoice then label money, file Tagged
      Bills: if subject contains invoice then file Bills
      Sale: if subject contains sale then stop
    Halt: if subject contains monthly then stop
    Rest: file Archive
    """
  samples = ["Monthly invoice", "Invoice 2", "Invoice 3"].map(subject => {
    Frozen.of(Message.new("acme@x.example", subject))
  })

  Replay.new(rules_file.parse(rules).0, samples)
}

fn texts(lines: [Line]) -> List<Text> { lines.map(line => line.text) }

test "a message's route says what each rule did, or why it couldn't" {
  expect texts(about_message(sample_replay(), Pins.new(), 0)) == [
    "Monthly invoice",
    "From acme@x.example",
    "✗ Due: label money comes later, from Tag",
    "✓ News: file News",
    "✓ Acme: passes the test",
    "✓ Tag: label money (already filed by News)",
    "✗ Bills: already filed by News",
    "✓ Halt: stop",
    "✗ Rest: already stopped by Halt",
    "Filed in News",
  ]
}

test "a rule's details name its thieves and its victims" {
  expect texts(about_rule(sample_replay(), 3)) == [
    "Tag",
    "if subject contains invoice then label money, file Tagged",
    "Fires on 3 of 3 messages",
    "Intercepted by News: “Monthly invoice”",
    "Steals from Bills: “Invoice 2” and 1 more",
    "Steals from Rest: “Invoice 2” and 1 more",
  ]
}

test "a message that's stolen twice is counted once" {
  expect stolen(sample_replay(), 3).size == 2 and lost(sample_replay(), 7).size == 3
}

test "the report gives every unused rule with its cause, and every theft" {
  expect texts(about_all(sample_replay(), Pins.new())) == [
    "Unused on these samples",
    "Due",
    "  Label money comes later, from Tag: 3 messages",
    "Bills",
    "  Intercepted by News: “Monthly invoice”",
    "  Intercepted by Tag: “Invoice 2” and 1 more",
    "Sale",
    "  No sample passes its tests and the shared ones",
    "Rest",
    "  Intercepted by News: “Monthly invoice”",
    "  Intercepted by Tag: “Invoice 2” and 1 more",
    "  Intercepted by Halt: “Monthly invoice”",
    "",
    "Stolen messages",
    "News steals from Tag: “Monthly invoice”",
    "News steals from Bills: “Monthly invoice”",
    "Tag steals from Bills: “Invoice 2” and 1 more",
    "News steals from Rest: “Monthly invoice”",
    "Tag steals from Rest: “Invoice 2” and 1 more",
    "Halt steals from Rest: “Monthly invoice”",
  ]
}

test "what's missing is said in words" {
  replay =
    Replay.new(rules_file.parse("Odd: if subject is odd").0, [Frozen.of(Message.new("", ""))])
  expect texts(about_message(replay, Pins.new(), 0))
    == ["(no subject)", "(no sender)", "Stays in Inbox"]
  expect texts(about_rule(replay, 0))
    == ["Odd", "if subject is odd", "Unused on these samples", "No sample passes its tests"]
  expect texts(about_all(replay, Pins.new())).last_items(2) == ["Stolen messages", "None"]
}

test "details name a pin's folder, and the report begins with the misfiled samples" {
  replay = sample_replay()
  var pins = Pins.new()
  for index, folder in ["Bills", "Tagged", "Inbox"] {
    pins.put(replay.messages[index].value, folder)
  }

  expect texts(about_message(replay, pins, 0))[2] == "Misfiled: it's pinned to Bills"
  expect texts(about_message(replay, pins, 1))[2] == "Pinned to Tagged"
  expect texts(about_all(replay, pins)).first_items(5) == [
    "Misfiled messages",
    "“Monthly invoice” is in News, but pinned to Bills",
    "“Invoice 3” is in Tagged, but pinned to Inbox",
    "",
    "Unused on these samples",
  ]
}

test "the report ends with the pins that cover no sample" {
  lines = [`"" "Old" "Gone"`, `"ACME@x.example" "invoice 2" "Tagged"`, `"Ann" "" "Bills"`]
  pins = rules_file.parse("[pins]\n{lines.join("\n")}").1
  expect texts(about_all(sample_replay(), pins)).last_items(3) == [
    "Pins that cover no sample",
    "“Old” (no sender), pinned to Gone",
    "“(no subject)” from Ann, pinned to Bills",
  ]
}
