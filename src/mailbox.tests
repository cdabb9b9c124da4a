fn read_all(text: [u8]) -> List<Message> {
  var reader = Reader.new()
  for line in text.split('\n') { reader.add_line(line) }
  reader.finish()
}

fn subjects(text: Str) -> List<Text> { read_all(text).map(sample => sample.subject) }

test "an mbox holds many messages" {
  expect subjects("From a\nSubject: one\n\nHi\n\nFrom b\nSubject: two\n\nFrom c\nSubject: three")
    == ["one", "two", "three"]
  expect subjects("From a\nTo: me\n\n") == [""]
  expect subjects("") == []
}

test "a body can't pass for a header" {
  expect subjects("From a\nSubject: one\n\nSubject: no\n\nFrom now on\nwe sell: hats\n") == ["one"]
  expect subjects("Subject: forwarded\n\nFrom b\nSubject: inner\n") == ["forwarded"]
}

test "headers are unfolded and decoded" {
  [sample] = read_all("FROM: =?utf-8?Q?Zo=C3=AB?= <Zoe@X.example>\nSubject: Your\n Invoice \n\nHi")
    else panic("there's one message")
  expect sample.sender == "Zoë <Zoe@X.example>" and sample.address_keys == ["zoe@x.example"]
  expect sample.subject == "Your Invoice" and sample.subject_key == "your invoice"
}

test "a file with no sender or subject is refused" {
  expect read_all("milk\neggs\n") fails NotMail {}
}

test "no bytes make the reader panic" (bytes: List<u8>) {
  _ = read_all(concat([each("", "From a\n", "From: ", "Subject: "), bytes])) catch NotMail(_) { [] }
}
