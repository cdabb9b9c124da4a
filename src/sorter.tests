import ./rules_file

const rules = """
  News: if subject contains monthly then file News
  Bills: if subject contains invoice then file Bills
  Tag: if subject contains invoice then label money
  """

fn start() -> Sorter {
  samples = ["Monthly invoice", "Monthly news", "Hello"].map(subject => Message.new("ann", subject))
  Sorter.new(rules_file.parse(rules).0, samples)
}

fn Sorter.folders(self) -> List<Text> { @current.routes.map(taken => taken.folder) }

test "a move replays every message" {
  var desk = start()
  expect desk.folders() == ["News", "News", "Inbox"]
  expect desk.move(1, :up) == :moved(0)
  expect desk.folders() == ["Bills", "News", "Inbox"]
  expect refiled(desk.previous.value, desk.current.value) == [0]
  expect desk.move(0, :up) == :nowhere_to_go
}

test "a move that refiles a pinned message waits to be confirmed" {
  var desk = start()
  desk.toggle_pin(0)
  desk.toggle_pin(1)
  expect desk.move(1, :up) == :needs_confirmation and desk.pins_at_stake() == [0]
  expect desk.folders()[0] == "News"
  expect desk.confirm() == :moved(0) and desk.folders()[0] == "Bills"

  // The pin still names the old folder, and a move back to it has to be confirmed too.
  expect desk.pinned_to(0) == "News"
  expect desk.move(0, :down) == :needs_confirmation
}

test "a canceled move can't be confirmed later" {
  var desk = start()
  desk.toggle_pin(0)
  _ = desk.move(1, :up)
  desk.cancel()
  expect desk.confirm() == :nowhere_to_go and desk.current == start().current
}

test "a move needs no confirmation if only a pinned message's route changes" {
  var desk = start()
  desk.toggle_pin(0)
  expect desk.move(2, :up) == :moved(1)
}

test "a pin can be taken off" {
  var desk = start()
  desk.toggle_pin(0)
  desk.toggle_pin(0)
  expect desk.move(1, :up) == :moved(0)
}

test "a pin protects every sample that it covers, and any of them can take it off" {
  samples = ["Monthly invoice", "MONTHLY INVOICE"].map(subject => Message.new("ann", subject))
  var desk = Sorter.new(rules_file.parse(rules).0, samples)
  desk.toggle_pin(0)
  expect desk.move(1, :up) == :needs_confirmation and desk.pins_at_stake() == [0, 1]
  desk.toggle_pin(1)
  expect not desk.is_pinned(0)
}

test "each undo takes back one move, even if the moves cancel out" {
  var desk = start()
  _ = desk.move(1, :up)
  between = desk.current
  _ = desk.move(0, :down)
  expect desk.undo() == :undone(0) and desk.current == between
  expect desk.undo() == :undone(1) and desk.current == start().current
  expect desk.undo() == :nowhere_to_go and desk.previous == between
}

test "a move that was canceled or had nowhere to go isn't there to undo" {
  var desk = start()
  desk.toggle_pin(0)
  expect desk.move(1, :up) == :needs_confirmation
  desk.cancel()
  expect desk.move(0, :up) == :nowhere_to_go and desk.undo() == :nowhere_to_go
}

test "an undo that refiles a pinned message waits to be confirmed, and can be tried again" {
  var desk = start()
  _ = desk.move(1, :up)
  desk.toggle_pin(0)
  expect desk.undo() == :needs_confirmation and desk.pins_at_stake() == [0]
  desk.cancel()
  expect desk.folders()[0] == "Bills" and desk.undo() == :needs_confirmation
  expect desk.confirm() == :undone(1) and desk.current == start().current
  expect desk.pinned_to(0) == "Bills" and desk.undo() == :nowhere_to_go
}
