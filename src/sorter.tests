import ./rules_file

const rules = """
  News: if subject contains monthly then file News
  Bills: if subject contains invoice then file Bills
  Tag: if subject contains invoice then label money
  """

fn start() -> Sorter {
  samples = ["Monthly invoice", "Monthly news", "Hello"].map(subject => Message.new("ann", subject))
  Sorter.new(rules_file.parse(rules).0, samples)
}

fn Sorter.folders(self) -> List<Text> { @current.routes.map(taken => taken.folder) }

test "a move replays every message" {
  var sorter = start()
  expect sorter.folders() == ["News", "News", "Inbox"]
  expect sorter.move(1, :up) == :moved(0)
  expect sorter.folders() == ["Bills", "News", "Inbox"]
  expect refiled(sorter.previous.value, sorter.current.value) == [0]
  expect sorter.move(0, :up) == :nowhere_to_go
}

test "a move that refiles a pinned message waits to be confirmed" {
  var sorter = start()
  sorter.toggle_pin(0)
  sorter.toggle_pin(1)
  expect sorter.move(1, :up) == :needs_confirmation and sorter.pins_at_stake() == [0]
  expect sorter.folders()[0] == "News"
  expect sorter.confirm() == :moved(0) and sorter.folders()[0] == "Bills"

  // The pin still names the old folder, and a move back to it has to be confirmed too.
  expect sorter.pinned_to(0) == "News"
  expect sorter.move(0, :down) == :needs_confirmation
}

test "a canceled move can't be confirmed later" {
  var sorter = start()
  sorter.toggle_pin(0)
  _ = sorter.move(1, :up)
  sorter.cancel()
  expect sorter.confirm() == :nowhere_to_go and sorter.current == start().current
}

test "a move needs no confirmation if only a pinned message's route changes" {
  var sorter = start()
  sorter.toggle_pin(0)
  expect sorter.move(2, :up) == :moved(1)
}

test "a pin can be taken off" {
  var sorter = start()
  sorter.toggle_pin(0)
  sorter.toggle_pin(0)
  expect sorter.move(1, :up) == :moved(0)
}

test "a pin protects every sample that it covers, and any of them can take it off" {
  samples = ["Monthly invoice", "MONTHLY INVOICE"].map(subject => Message.new("ann", subject))
  var sorter = Sorter.new(rules_file.parse(rules).0, samples)
  sorter.toggle_pin(0)
  expect sorter.move(1, :up) == :needs_confirmation and sorter.pins_at_stake() == [0, 1]
  sorter.toggle_pin(1)
  expect not sorter.is_pinned(0)
}

test "each undo takes back one move, even if the moves cancel out" {
  var sorter = start()
  _ = sorter.move(1, :up)
  between = sorter.current
  _ = sorter.move(0, :down)
  expect sorter.undo() == :undone(0) and sorter.current == between
  expect sorter.undo() == :undone(1) and sorter.current == start().current
  expect sorter.undo() == :nowhere_to_go and sorter.previous == between
}

test "a move that was canceled or had nowhere to go isn't there to undo" {
  var sorter = start()
  sorter.toggle_pin(0)
  expect sorter.move(1, :up) == :needs_confirmation
  sorter.cancel()
  expect sorter.move(0, :up) == :nowhere_to_go and sorter.undo() == :nowhere_to_go
}

test "an undo that refiles a pinned message waits to be confirmed, and can be tried again" {
  var sorter = start()
  _ = sorter.move(1, :up)
  sorter.toggle_pin(0)
  expect sorter.undo() == :needs_confirmation and sorter.pins_at_stake() == [0]
  sorter.cancel()
  expect sorter.folders()[0] == "Bills" and sorter.undo() == :needs_confirmation
  expect sorter.confirm() == :undone(1) and sorter.current == start().current
  expect sorter.pinned_to(0) == "Bills" and sorter.undo() == :nowhere_to_go
}
