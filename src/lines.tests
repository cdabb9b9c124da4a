// These tests load files with each kind of line ending from a fake disk.
import system { FakeDisk }
import ./example
import ./message { Message }
import ./route
import ./rules_file
import ./sources { load }

with Fs, Disk, FileInfo, FileControl = FakeDisk.new()

test "a mailbox whose lines end in CR alone gives the same samples, and so the same routes" {
  io.save("lf", example.mail)
  io.save("cr", example.mail.replace("\n", "\r"))
  expect load(["lf"]).size == 8 and load(["cr"]) == load(["lf"])
}

test "a message whose lines end in CR alone is read, from any kind of source" {
  (path, source) = each(("one", "one"), ("folder/1", "folder"), ("md/cur/1", "md"))
  Fs.write_file(path, "From: a@b.example\rSubject: Invoice\r\rHello\r")
  [sample] = load([system.any_path(source)]) else panic("there's one message")
  rules = rules_file.parse(example.rules.utf8_lossy()).0
  expect sample.subject == "Invoice" and route.replay(rules.entries, sample).folder == "Invoices"
}

test "a CR ends no line unless the first line ends in CR alone" {
  (text, subject) = each(
    ("To: me\nSubject: Your\rinvoice\n", "Your\rinvoice"),
    ("To: me\r\nSubject: Your\rinvoice\r\n", "Your\rinvoice"),
    // This was converted to CR LF twice.
    ("To: me\r\r\nSubject: Your\r\r\n invoice\r\r\n\r\r\nPay up\r\r\n", "Your invoice"),
  )
  Fs.write_file("mail", text)
  expect load(["mail"]) == [Message.new("", subject)]
}

table Ending | text: Str {
  lf         | "\n"
  cr_lf      | "\r\n"
  cr         | "\r"
}

table MailLine | text: Str {
  blank        | ""
  envelope     | "From a@x.example Mon Jan  4 09:00:00 2027"
  undated      | "From a"
  sender       | "From: Ann <a@x.example>"
  subject      | "Subject: Your"
  wrapped      | " invoice"
  prose        | "Pay up"
}

// A file is read in pieces, and the first is 4 KB.
type Padding = Int where 4050 <= it <= 4100

test "mail reads the same however its lines end, in any kind of source" (
  drawn: List<(MailLine, Ending)>,
  padding: Padding?,
  has_mark: Bool,
  ends_its_last_line: Bool,
) {
  // This one file is read as part of a Maildir, as part of a plain folder and by itself.
  file = "md/cur/1"
  source = system.any_path(each("md", "md/cur", file))
  mark = if has_mark { "\u{feff}" } else { "" }
  lines: List<Text> = ["{mark}From {"a".repeat(padding else 1)}", "Subject: First"]
    + drawn.map(((line, _)) => Text(line.text))
  Fs.write_file(file, lines.join("\n"))
  expected = load([source])
  for ending in Ending.all {
    last = if ends_its_last_line { ending.text } else { "" }
    Fs.write_file(file, lines.join(ending.text) + last)
    expect load([source]) == expected
  }

  // Once the first line has ended in CR alone, the others may end in any way.
  var mixed = "{lines[0]}\r{lines[1]}"
  for (line, ending) in drawn {
    mixed.add(if mixed.ends_with("\r") and ending is :lf { "\r\n" } else { ending.text })
    mixed.add(line.text)
  }

  Fs.write_file(file, mixed)
  expect load([source]) == expected
}
