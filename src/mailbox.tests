import ./route
import ./rules_file

fn read_all(text: [u8], capacity: Capacity = :many) -> List<Message> {
  var reader = Reader.new(capacity)
  for line in text.split('\n') { reader.add_line(line) }
  reader.finish()
}

fn subjects(text: Str) -> List<Text> { read_all(text).map(sample => sample.subject) }

test "an mbox holds many messages" {
  expect subjects("From a\nSubject: one\n\nHi\n\nFrom b\nSubject: two\n\nFrom c\nSubject: three")
    == ["one", "two", "three"]
  expect subjects("From a\nTo: me\n\n") == [""]
  expect subjects("") == []
}

test "a body can't pass for a header" {
  expect subjects("From a\nSubject: one\n\nSubject: no\n\nFrom now on\nwe sell: hats\n") == ["one"]
  expect subjects("Subject: forwarded\n\nFrom b\nSubject: inner\n") == ["forwarded"]
}

test "headers are unfolded and decoded" {
  [sample] = read_all("FROM: =?utf-8?Q?Zo=C3=AB?= <Zoe@X.example>\nSubject: Your\n Invoice \n\nHi")
    else panic("there's one message")
  expect sample.sender == "Zoë <Zoe@X.example>" and sample.address_keys == ["zoe@x.example"]
  expect sample.subject == "Your Invoice" and sample.subject_key == "your invoice"
}

test "a file with no sender or subject is refused" {
  expect read_all("milk\neggs\n") fails NotMail {}
}

test "no bytes make the reader panic" (bytes: List<u8>) {
  _ = read_all(concat([each("", "From a\n", "From: ", "Subject: "), bytes])) catch NotMail(_) { [] }
}

table BodyLine | text: Str {
  blank        | ""
  prose        | "Pay up"
  like_subject | "Subject: no"
  like_sender  | "From: no@x.example"
  // Neither of these starts a message, since one has no header after it and one no blank before.
  lone_from    | "From now on\nwe sell: hats"
  quoted_mail  | "She wrote:\nFrom b\nSubject: no"
}

type Letter { is_folded: Bool, is_subject_first: Bool, body: List<BodyLine> }

test "every message of an mbox is read once, whatever its body holds" (letters: List<Letter>) {
  var text = "", expected = List<(Text, Text)>()
  for number, letter in letters {
    sender = "From: n{number}@x.example\n"
    subject = "Subject: Letter{if letter.is_folded { "\n" } else { "" }} {number}\n"
    text.add("From x\n" + if letter.is_subject_first { subject + sender } else { sender + subject })
    text.add("\n")
    for line in letter.body { text.add("{line.text}\n") }
    text.add("\n")
    expected.push(("n{number}@x.example", "Letter {number}"))
  }

  expect read_all(text).map(sample => (sample.sender, sample.subject)) == expected
}

test "each of several senders' addresses is kept, and a name can't pass for one" {
  sample = Message.new(`"boss@x.example" <Ann@x.example>, bo@x.example`, "")
  expect sample.address_keys == ["ann@x.example", "bo@x.example"]
}

test "an encoded subject is tested as it's shown, whatever its case" {
  sample = Message.new("=?iso-8859-1?Q?ZO=CB?= <z@x.example>", "=?utf-8?Q?_CAF=C3=89_?=")
  expect sample.subject == "CAFÉ" and sample.subject_key == "café"
  expect sample.sender_key == "zoë <z@x.example>"
}

test "a subject that's wrapped with a tab or a wide indent reads as one line" {
  expect subjects("Subject: Here is your{each("\n\t", "\n        ", " \n ")}invoice\n\nHi")
    == ["Here is your invoice"]
}

test "a field that's wrapped with no indent doesn't hide those after it" {
  expect subjects("Received: from a\nby b\nSubject: Your invoice\n\nHi") == ["Your invoice"]
}

// What a mailer may put between two words of a field.
table Wrap    | text: Str {
  unwrapped   | " "
  space       | "\n "
  tab         | "\n\t"
  wide        | "\n        "
  after_space | " \n "
  twice       | "\n \t\n "
  unindented  | "\n"
}

test "a message reads the same however its header is wrapped" (wraps: [Wrap; 6], is_in_mbox: Bool) {
  [a, b, c, d, e, f] = wraps.map(wrap => wrap.text) else panic("there are six")
  header = [
    "Received: from a{a}by b",
    "From: Ann{b}Lee{c}<ann@x.example>",
    "Subject:{d}Here  is{e}your{f}invoice",
    "To: me@x.example",
  ]
  expect read_all(concat([if is_in_mbox { "From x\n" } else { "" }, header.join("\n"), "\n\nHi"]))
    == [Message.new("Ann Lee <ann@x.example>", "Here  is your invoice")]
}

const envelope = "From ann@x.example Mon Jan  4 09:00:00 2027\n"

test "a message isn't lost if the one before it has no blank line at its end" {
  expect subjects("{envelope}Subject: one\n{each("\nHi\n", "")}{envelope}Subject: two\n")
    == ["one", "two"]
}

test "a message isn't lost if it still has an earlier mailbox's From line" {
  expect subjects("{envelope}>{envelope}Subject: one\n\n{envelope}>{envelope}Subject: two\n")
    == ["one", "two"]
}

test "a paragraph that begins with From isn't a message" {
  expect subjects("{envelope}Subject: one\n\nFrom all of us at Acme\nhttps://acme.example\n")
    == ["one"]
}

test "a file isn't mail just because it begins with From" {
  expect read_all("From the desk of Ann\nmilk and eggs\n") fails NotMail {}
}

// The line that each of these programs writes above a message.
table Envelope | text: Str {
  postfix      | "From ann@x.example  Mon Jan  4 09:00:00 2027"
  thunderbird  | "From - Tue Feb 02 23:59:59 2027"
  gmail        | "From 1790000000000000000@xxx Wed Mar 03 09:00:00 +0000 2027"
  pipermail    | "From ann at x.example  Thu Dec 30 09:00:00 2027"
  git          | "From 8f3a0c1 Mon Sep 17 00:00:00 2001"
  old_unix     | "From ann Sun Oct 10 9:00 EDT 1993"
}

// A body is any run of these lines, and none of them is a sign of another message.
table Prose   | text: Str {
  blank       | ""
  greeting    | "From all of us at Acme"
  signature   | "From Ann"
  opening_day | "From Mon Jan 4 09:00 we're open"
  quoted      | ">From ann@x.example Mon Jan  4 09:00:00 2027"
  link        | "https://acme.example"
  note        | "Note: bring a key"
  plain       | "Pay up"
}

type Stored {
  envelope: Envelope,
  has_old_envelope: Bool,
  has_subject: Bool,
  // If this is none, there isn't even a blank line after the header.
  body: List<Prose>?,
}

test "the samples are exactly the messages that were stored, however they're set apart" (
  stored: List<Stored>,
) {
  var text = "", expected = List<Text>()
  for number, letter in stored {
    text.add("{letter.envelope.text}\n")
    if letter.has_old_envelope { text.add(">{envelope}") }
    text.add(if letter.has_subject { "Subject: {number}\n" } else { "Status: RO\n" })
    if letter.body is some(lines) { text.add("\n" + lines.map(line => "{line.text}\n").join("")) }
    expected.push(if letter.has_subject { "{number}" } else { "" })
  }

  expect subjects(text) == expected
}

test "prose alone is never mail" (lines: List<Prose>) {
  expect read_all(lines.map(line => line.text).join("\n") + "\nBye") fails NotMail {}
}

fn folder_of(sample: Message, rules: Str) -> Text {
  route.replay(rules_file.parse(rules).0.entries, sample).folder
}

test "a From field with a space before its colon doesn't separate messages" {
  [sample] = read_all("From : a@x.example\nSubject: Hi\n\nBody") else panic("there's one message")
  expect sample.subject == "Hi"
  expect folder_of(sample, "A: if sender is a@x.example then file A") == "A"
}

test "a last field that's wrapped with no indent is whole, and so are those above it" {
  header = "From: Ann{each("\n", " ")}<a@x.example>\nSubject: Your{each("\n", " ")}invoice"
  [sample] = read_all("{each("", envelope)}{header}\n\nBody") else panic("there's one message")
  expect sample.subject == "Your invoice" and sample.sender == "Ann <a@x.example>"
  expect folder_of(sample, "Bills: if subject contains invoice then file Bills") == "Bills"
}

table Name | text: Str {
  sender   | "From"
  subject  | "SUBJECT"
  to       | "To"
  other    | "X-Note"
  accented | "Objét"
}

table Padding | text: Str {
  tight       | ""
  space       | " "
  wide        | "  \t"
  tab         | "\t"
  no_break    | " \u{a0}"
}

// None of these starts a field or a message, even at the start of a line.
table Words     | text: Str {
  word          | "invoice"
  address       | "<a@x.example>"
  late_colon    | "due at 10:30"
  like_envelope | "From here"
  spaced_oddly  | "due\u{a0}date: soon"
}

type Wraps = List<(Wrap, Words)> where it.size <= 3
type DrawnField { name: Name, padding: Padding, is_dated: Bool, wraps: Wraps }
type DrawnHeader = List<DrawnField> where it.size <= 5
type Untidy { header: DrawnHeader, has_body: Bool }

// Returns the message's text, and the sample that it stands for.
fn Untidy.written(self) -> (Text, Message) {
  var text = "", values = Map<Name, Text>()
  for field in @header {
    var value: Text = if field.is_dated { "Ann Mon Jan  4 09:00:00 2027" } else { "Ann" }
    text.add("{field.name.text}{field.padding.text}: {value}")
    for (wrap, words) in field.wraps {
      text.add("{wrap.text}{words.text}")
      value.add(" {words.text}")
    }

    text.add("\n")

    // Of two fields with one name, the first counts.
    if not values.has(field.name) { values[field.name] = value }
  }

  if @has_body { text.add("\nFrom : no@x.example\nSubject: no\n") }
  (text, Message.new(values.get(:sender) else "", values.get(:subject) else ""))
}

test "every field of a header is read whole, whatever is around it" (letters: List<Untidy>) {
  var mbox = "", samples = List<Message>()
  for letter in letters {
    (text, sample) = letter.written()
    if not sample.sender.is_empty() or not sample.subject.is_empty() {
      expect read_all(text) == [sample]
      expect read_all("From x\n{text}") == [sample]
    }

    mbox.add(envelope + text)
    samples.push(sample)
  }

  expect read_all(mbox) == samples
}

test "a line starts a field only if it's unindented, with one word before its colon" {
  expect subjects("Subject: Your\nRe : invoice\nagain\n\nHi") == ["Your"]
  expect subjects("Subject: Your\n Re: invoice\n\nHi") == ["Your Re: invoice"]
  expect subjects("Subject: Your\n: invoice\n\nHi") == ["Your : invoice"]
  expect subjects("Subject: Your\u{a0}\n\u{a0}Re: invoice\n\nHi") == ["Your Re: invoice"]
}

test "a body with no blank line before it is read as header" {
  expect subjects("Subject: Hi\nPay up\n") == ["Hi Pay up"]
}

test "a line above the first field hides nothing in a message, and makes no prose into one" {
  stray = each("by b\n", " by b\n")
  expect subjects("{envelope}{stray}Subject: one\n") == ["one"]
  expect subjects("From a\nFrom b\nSubject: one\n\nFrom Ann\n{stray}Subject: no\n") == ["one"]
  expect read_all("{stray}Subject: no\n") fails NotMail {}
}

test "a header still ends at a blank line that has a CR left on it" {
  expect subjects("Subject: Your\r\ninvoice\r\n\r\nPay up\r\n") == ["Your invoice"]
}

test "a wrapped field needn't be UTF-8" {
  [sample] = read_all(concat(["Subject: Caf", [0xe9], " \n\tbill ", [0xe0], " \n"]))
    else panic("there's one message")
  expect sample.subject == "Café bill à"
}

table Separator | text: Str {
  nothing       | ""
  undated       | "From a\n"
  dated         | "From a@x.example Mon Jan  4 09:00:00 2027\n"
}

test "a file of one message is one sample, whatever From lines it holds" (
  first: Separator,
  quoted: List<(Separator, BodyLine)>,
) {
  var text = "{first.text}Subject: Outer\n\n"
  for (separator, line) in quoted { text.add("{separator.text}Subject: Inner\n{line.text}\n") }
  expect read_all(text, :one).map(sample => sample.subject) == ["Outer"]
}
