// A Session runs the view with no terminal.
import ./message { Message }
import ./rules_file
import ./sorter { Sorter }

const rules = """
  News: if subject contains monthly then file News, stop
  Acme: if sender contains acme
    Bills: if label is money then file Bills
  Tag: if subject contains invoice then label money
  """

type Screen { state: App, session: ui.Session }

fn Screen.new(size: (Int, Int) = (100, 30)) -> Screen {
  samples = [
    Message.new("ann@home.example", "Hello"),
    Message.new("billing@acme.example", "Monthly invoice"),
    Message.new("billing@acme.example", "Last invoice"),
  ]
  state = App { desk: Sorter.new(rules_file.parse(rules).0, samples) }
  var screen = Screen { state, session: ui.Session.new(size) }
  _ = screen.press("")
  screen
}

// Returns the text on the screen after these keys, with each run of spaces shortened to one.
fn Screen.press(edit self, keys: Str) -> Text {
  @session.send_keys(keys)
  frame = @session.render((edit provider) => with ui.View = edit provider { show(edit @state) })
  frame.text().lines().map(line => line.words().list().join(" ")).join("\n")
}

fn screen_after(keys: Str) -> Text {
  var screen = Screen.new()
  screen.press(keys)
}

test "each rule shows how many samples it fires on, steals and loses" {
  shown = screen_after("")
  expect shown.contains("News 1 1") and shown.contains("Acme 1 1") and shown.contains("Tag 1 1")
  expect shown.contains("│ Bills unused")
}

test "each message shows its route and its folder" {
  shown = screen_after("")
  expect shown.contains("Hello (no rule) Inbox")
  expect shown.contains("Monthly invoice News News")
  expect shown.contains("Last invoice Acme › Tag Inbox")
}
