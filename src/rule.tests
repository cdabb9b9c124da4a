fn refusal(line: Str) -> Text {
  _ = parse(line) catch e { return e.reason }
  "accepted"
}

test "a rule has tests and actions" {
  wording = `if sender is Ann@X.example and label is Money then label paid, file "My Bills", stop`
  expect parse("Bills: {wording}") == Rule {
    name: "Bills",
    wording,
    tests: [:sender_is("ann@x.example"), :has_label("money")],
    labels: ["paid"],
    folder: "My Bills",
    stops: true,
  }
}

test "a rule may have only tests, or only actions" {
  shared_test = parse(`Acme: if sender contains acme and subject is "Re: Hi" `)
  expect shared_test.tests == [:sender_contains("acme"), :subject_is("re: hi")]
  expect shared_test.folder is none and shared_test.labels.is_empty() and not shared_test.stops

  catch_all = parse("The rest : file Archive")
  expect catch_all.name == "The rest" and catch_all.tests.is_empty()
  expect catch_all.folder == "Archive"
}

test "space that the saved wording leaves out isn't part of a folder" {
  expect parse("A: file Bills" + each(" ", "\r", "\x0c")) == parse("A: file Bills")
}

test "any text can be quoted" (text: Text) {
  quoted = text.replace(`\`, `\\`).replace(`"`, `\"`)
  expect parse("A: if subject contains \"{quoted}\"").tests == [:subject_contains(match_key(text))]
}

test "a mistake is refused with its reason" {
  expect refusal("if sender is ann") == "expected a name and a colon"
  expect refusal(" : stop") == "expected a name before the colon"
  expect refusal("A:") == "expected an action: `label`, `file` or `stop`"
  expect refusal("A: if body is x") == "expected a test of `sender`, `subject` or `label`"
  expect refusal("A: if sender has x") == "expected `contains` or `is` after `sender`"
  expect refusal("A: if label contains x") == "expected `is` after `label`"
  expect refusal("A: if subject is two words") == "expected `and` or `then` after a test"
  expect refusal("A: if subject is") == "expected a word, or text in double quotes"
  expect refusal(`A: if subject is "x`) == "expected a closing quote"
  expect refusal("A: file “X”") == "use straight double quotes, since “X” opens with another kind"
  expect refusal("A: file X stop") == "expected a comma between actions"
  expect refusal("A: file X, file Y") == "a rule can file a message in only one folder"
  expect refusal("A: stop, label x") == "`stop` has to be the last action"
  expect refusal(`A: file " "`) == "a label or a folder can't be blank"
}

test "no line makes the parser panic" (line: Text) {
  _ = refusal(each("", "A: ", "A: if subject is ", "A: file \"") + line)
}

test "matching ignores case and encoding, but not accents" {
  expect match_key("CAFE\u{301}") == match_key("café") and match_key("café") != match_key("cafe")
  expect match_key("Straße") == match_key("STRASSE")
}

test "a no-break space after a word isn't part of it" {
  expect parse("A: label money\u{a0}, file Bills\u{a0}").labels == ["money"]
  expect parse("A: file Bills\u{a0}").folder == "Bills"
}

test "matching takes a no-break space for a space" {
  expect match_key("Your\u{a0}invoice") == match_key("your invoice")
}

// Each place in a rule that takes text.
table Slot         | before: Str                          | after: Str {
  sender_contains  | "if sender contains"                 | ""
  sender_is        | "if sender is"                       | " then stop"
  subject_contains | "if subject contains"                | " and label is x"
  subject_is       | "if sender is x and subject is"      | ""
  label_is         | "if label is"                        | " then stop"
  label            | "label"                              | ", stop"
  second_label     | "if sender is x then label x, label" | ""
  folder           | "file"                               | ""
}

table Glyph    | text: Str | is_quote: Bool {
  letter       | "a"       | false
  accent       | "é"       | false
  dash         | "–"       | false
  single       | "'"       | true
  left_single  | "‘"       | true
  right_single | "’"       | true
  left_double  | "“"       | true
  right_double | "”"       | true
  low_double   | "„"       | true
}

fn texts_of(rule: Rule) -> List<Text> {
  var texts = rule.tests.map(check => {
    (:sender_contains(text)
      | :sender_is(text)
      | :subject_contains(text)
      | :subject_is(text)
      | :has_label(text)) = check
    Text(text)
  })

  texts.extend(rule.labels)
  if rule.folder is some(folder) { texts.push(folder) }
  texts
}

test "text is loaded as it's typed, unless it opens with the wrong quote" (
  rest: List<Glyph>,
  is_quoted: Bool,
) {
  (slot, first) = (each(Slot.all), each(Glyph.all))
  text = first.text + rest.map(glyph => glyph.text).join("")
  typed = if is_quoted { "\"{text}\"" } else { text }
  line = "{text}: {slot.before}{each(" ", "\t\u{a0}")}{typed}{slot.after}"
  if first.is_quote and not is_quoted {
    expect refusal(line).contains("straight double quotes")
  } else {
    rule = parse(line)
    expect rule.name == text and texts_of(rule).filter(other => other != "x") == [text]
  }
}
