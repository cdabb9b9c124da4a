// A Session runs the view with no terminal.
import ./message { Message }
import ./rules_file
import ./sorter { Sorter }

const rules = """
  News: if subject contains monthly then file News, stop
  Acme: if sender contains acme
    Bills: if label is money then file Bills
  Tag: if subject contains invoice then label money
  """

const down = "\x1b[B"
const end = "\x1b[F"
const escape = "\x1b"

type Screen { state: App, session: ui.Session }

fn Screen.new(size: (Int, Int) = (100, 30)) -> Screen {
  samples = [
    Message.new("ann@home.example", "Hello"),
    Message.new("billing@acme.example", "Monthly invoice"),
    Message.new("billing@acme.example", "Last invoice"),
  ]
  state = App { desk: Sorter.new(rules_file.parse(rules).0, samples) }
  var screen = Screen { state, session: ui.Session.new(size) }
  _ = screen.press("")
  screen
}

// Returns the text on the screen after these keys, with each run of spaces shortened to one.
fn Screen.press(edit self, keys: Str) -> Text {
  @session.send_keys(keys)
  frame = @session.render((edit provider) => with ui.View = edit provider { show(edit @state) })
  frame.text().lines().map(line => line.words().list().join(" ")).join("\n")
}

fn screen_after(keys: Str) -> Text {
  var screen = Screen.new()
  screen.press(keys)
}

test "each rule shows how many samples it fires on, steals and loses" {
  shown = screen_after("")
  expect shown.contains("News 1 1") and shown.contains("Acme 1 1") and shown.contains("Tag 1 1")
  expect shown.contains("Bills unused")
}

test "each message shows its route and its folder" {
  shown = screen_after("")
  expect shown.contains("Hello (no rule) Inbox")
  expect shown.contains("Monthly invoice News News")
  expect shown.contains("Last invoice Acme › Tag Inbox")
}

fn Screen.order(self) -> Text {
  @state.desk.current.outline.entries
    .map(entry => ".".repeat(entry.depth) + entry.rule.name)
    .join(" ")
}

test "a move shows each message's new route" {
  shown = screen_after(end + each("K", "\x1b[1;2A"))
  expect shown.contains("Last invoice Tag › Acme › Bills Bills ← Inbox")
  expect shown.contains("Moved Tag. 1 message changed folder.")
}

test "the selection follows the rule that moves, even from the other pane" {
  var screen = Screen.new()
  _ = screen.press("\tJJ")
  expect screen.order() == "Acme .Bills Tag News"
  _ = screen.press("L")
  expect screen.order() == "Acme .Bills Tag .News"
  expect screen.press("K").contains("It's already first at its level.")
  _ = screen.press("HK")
  expect screen.order() == "Acme .Bills News Tag"
}

test "n goes to the message that changed folder" {
  var screen = Screen.new()
  _ = screen.press(end + "Kn")
  expect screen.state.selected_message == 2 and screen.state.pane is :messages
}

test "a move that refiles a pinned message asks first, and only y makes it" {
  var screen = Screen.new()
  shown = screen.press("{end}\t{end}pK")
  expect shown.contains("Refile 1 pinned message?") and shown.contains("Last invoice Inbox → Bills")
  expect screen.press("KK\r pq").contains("Refile") and screen.order() == "News Acme .Bills Tag"
  expect not screen.session.has_quit()
  expect screen.press("y").contains("● Last invoice Tag › Acme › Bills Bills ← Inbox")
  expect screen.order() == "News Tag Acme .Bills"
}

test "a move can be declined" {
  var screen = Screen.new()
  shown = screen.press("{end}\t{end}pK" + each("n", escape))
  expect not shown.contains("Refile") and screen.order() == "News Acme .Bills Tag"
}

test "the details follow the selected rule or message" {
  expect screen_after(down).contains("Intercepted by News: “Monthly invoice”")
  expect screen_after("\t{down}").contains("✓ News: file News, stop")
}

test "the report and the help open and close" {
  var screen = Screen.new()
  expect screen.press("r").contains("News steals from Tag")
  expect not screen.press(escape).contains("Stolen messages")
  expect screen.press("?").contains("quit without saving")
  expect not screen.press("q").contains("quit without saving") and not screen.session.has_quit()
}

test "no keys break the screen at any size, or refile a pinned message without a y" (
  choices: List<u8>,
) {
  var screen = Screen.new(each((80, 24), (20, 6), (1, 1)))
  for choice in choices.first_items(30) {
    events = screen.session.active_events()
    event = events[choice % events.size]
    before = screen.state.desk
    screen.session.send_event(event)
    _ = screen.press("")
    for index in before.pins {
      expect event is :key(:char('y'), _)
        or screen.state.desk.current.routes[index].folder == before.current.routes[index].folder
    }
  }
}
