import ./rules_file

test "a pin covers the same sender and subject, whatever their case and kinds of space" {
  var pins = Pins.new()
  pins.put(Message.new("Zoë Lee <z@x.example>", "Invoice 1"), "Bills")
  expect pins.folder_of(Message.new("ZOË\tLee <Z@x.example>", "INVOICE\u{a0}1")) == "Bills"
  expect pins.folder_of(Message.new("Zoë Lee <z@x.example>", "Invoice 12")) is none
  expect pins.folder_of(Message.new("Zoe Lee <z@x.example>", "Invoice 1")) is none
  expect pins.folder_of(Message.new("z@x.example", "Invoice 1")) is none
}

test "pins stay in order of age, and one that replaces another is the newest" {
  var pins = Pins.new()
  for subject in ["a", "b", "c", "d"] { pins.put(Message.new("", subject), "Old") }
  pins.remove(Message.new("", "A"))
  pins.put(Message.new("", "B"), "New")
  expect pins.by_key.map((_, pin) => "{pin.subject} {pin.folder}") == ["c Old", "d Old", "B New"]
}

test "the folders are Inbox and then the others, once each and in alphabetical order" {
  var text = "Halt: stop\n"
  for number, name in ["Work", "Ez", "bills", "Inbox", "Été", "Work", "Bills", "Archive", "inbox"] {
    text.add("  {number}: file {name}\n")
  }

  expect folders(rules_file.parse(text).0)
    == ["Inbox", "Archive", "Bills", "bills", "Été", "Ez", "inbox", "Work"]
}
