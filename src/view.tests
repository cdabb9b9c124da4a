import ./message { Message }
import ./rules_file
import ./screen { Screen, down, end, escape, home }
import ./sketch { sketch_of }
import ./sorter { Sorter }

const rules = """
  News: if subject contains monthly then file News, stop
  Acme: if sender contains acme
    Bills: if label is money then file Bills
  Tag: if subject contains invoice then label money
  """

fn start(size: (Int, Int) = (100, 30)) -> Screen {
  samples = [
    Message.new("ann@home.example", "Hello"),
    Message.new("billing@acme.example", "Monthly invoice"),
    Message.new("billing@acme.example", "Last invoice"),
  ]
  Screen.new(Sorter.new(rules_file.parse(rules).0, samples), size)
}

fn screen_after(keys: Str) -> Text {
  var screen = start()
  screen.press(keys)
}

test "each rule shows how many samples it fires on, steals and loses" {
  expect start().rule_rows() == ["News|1|1|", "Acme|1||1", "  Bills|unused||", "Tag|1||1"]
}

test "each message shows its route and its folder" {
  shown = screen_after("")
  expect shown.contains("Hello (no rule) Inbox")
  expect shown.contains("Monthly invoice News News")
  expect shown.contains("Last invoice Acme › Tag Inbox")
}

fn order(screen: Screen) -> Text { sketch_of(screen.state.sorter.current.outline) }

test "a move shows each message's new route" {
  shown = screen_after(end + each("K", "\x1b[1;2A"))
  expect shown.contains("Last invoice Tag › Acme › Bills Bills ← Inbox")
  expect shown.contains("Moved Tag. 1 message changed folder.")
}

test "the selection follows the rule that moves, even from the other pane" {
  var screen = start()
  _ = screen.press("\tJJ")
  expect order(screen) == "Acme .Bills Tag News"
  _ = screen.press("L")
  expect order(screen) == "Acme .Bills Tag .News"
  expect screen.press("K").contains("It's already first at its level.")
  _ = screen.press("HK")
  expect order(screen) == "Acme .Bills News Tag"
}

test "n goes to the message that changed folder" {
  var screen = start()
  _ = screen.press(end + "Kn")
  expect screen.state.selected_message == 2 and screen.state.pane is :messages
}

test "n visits every message that changed folder, and goes around at the end" {
  var screen = start()
  expect screen.press("n").contains("No message has just changed folder.")

  samples = ["A bill", "Hello", "A bill too", "Bye"].map(subject => Message.new("ann", subject))
  text = "Rest: file Archive\nBills: if subject contains bill then file Bills"
  screen = Screen.new(Sorter.new(rules_file.parse(text).0, samples))
  expect screen.press("J").contains("Moved Rest. 2 messages changed folder.")
  for index in [2, 0, 2] {
    _ = screen.press("n")
    expect screen.state.selected_message == index
  }
}

test "m visits every misfiled message, and goes around at the end" {
  samples = ["A bill", "Hello", "A BILL", "Bill 2"].map(subject => Message.new("ann", subject))
  text = "Rest: file Archive\nBills: if subject contains bill then file Bills"
  var screen = Screen.new(Sorter.new(rules_file.parse(text).0, samples))
  expect screen.press("pm").contains("No message is misfiled.")
  expect screen.press("Jy\t").contains("Messages (4), 2 misfiled")
  for index in [2, 0, 2] {
    expect screen.press("m").contains("Misfiled: it's pinned to Archive")
    expect screen.state.selected_message == index
  }

  expect screen.press("r").contains("“A BILL” is in Bills, but pinned to Archive")
}

test "a move that refiles a pinned message asks first, and only y makes it" {
  var screen = start()
  shown = screen.press("{end}\t{end}pK")
  expect shown.contains("Refile 1 pinned message?") and shown.contains("Last invoice Inbox → Bills")
  expect screen.press("KK\r pq").contains("Refile") and order(screen) == "News Acme .Bills Tag"
  expect not screen.session.has_quit()
  expect screen.press("y").contains("✗ Last invoice Tag › Acme › Bills Bills ← Inbox")
  expect order(screen) == "News Tag Acme .Bills"
}

test "the confirmation gives each pinned message's own folders" {
  text = """
    Rest: file Archive
    Acme: if sender contains acme
      Bills: if subject contains invoice then file Bills
      Sales: if subject contains sale then file Sales
      Other: if subject contains other then file Other
    """
  samples = ["Hello", "Other", "Invoice", "Sale"].map(subject => Message.new("acme", subject))
  var screen = Screen.new(Sorter.new(rules_file.parse(text).0, samples))

  // Hello is pinned and stays, and Other moves but isn't pinned.
  var shown = screen.press("\tp{down}{down}p{down}pJ")
  expect shown.contains("Refile 2 pinned messages?") and shown.contains("Moving Rest would change")
  expect shown.contains("Invoice Archive → Bills") and shown.contains("Sale Archive → Sales")
  expect shown.count("→") == 2

  shown = screen.press("yK")
  expect shown.contains("Invoice Bills → Archive") and shown.contains("Sale Sales → Archive")
}

test "p pins and unpins the selected message, from either list" {
  var screen = start()
  var shown = screen.press("\t{down}" + each("", "\t", "\t{end}") + "p")
  expect screen.message_rows().map(row => row.starts_with("●")) == [false, true, false]
  expect shown.contains("Pinned. You'll be asked before it leaves News.")

  shown = screen.press("p")
  expect shown.contains("Unpinned.") and not shown.contains("●")
}

test "w pins the selected message to the chosen folder, from either list, in place of any pin" {
  var screen = start()
  _ = screen.press("\t{end}" + each("", "\t") + each("", "p") + "w")
  expect screen.dialog_text("Where").starts_with("LastinvoiceInboxBillsNewsEnter")

  var shown = screen.press("{down}\r")
  expect shown.contains("Messages (3), 1 misfiled") and not shown.contains("Where")
  expect screen.message_rows().map(row => row.starts_with("✗")) == [false, false, true]
  expect screen.state.sorter.pinned_to(2) == "Bills" and screen.state.dialog() is none

  shown = screen.press("w\r")
  expect shown.contains("● Last invoice") and not shown.contains("misfiled")
}

test "Esc closes the list of folders, and leaves the pins as they were" {
  var screen = start()
  _ = screen.press(each("", "p"))
  before = screen.state.sorter.pins
  expect not screen.press("w{down}{escape}").contains("Where")
    and screen.state.sorter.pins == before
}

test "a move towards a pin's folder needs a y too, and the question shows that folder" {
  var screen = start()
  shown = screen.press("{end}\t{end}w{down}\rK")
  expect shown.contains("Last invoice Inbox → Bills (pinned to Bills)")
  expect order(screen) == "News Acme .Bills Tag" and screen.press("y").contains("● Last invoice")
}

test "f says why a message that isn't misfiled has no fix" {
  expect screen_after("f").contains("It isn't pinned")
  expect screen_after("pf").contains("It isn't misfiled: it's already in Inbox.")
}

test "a move can be declined" {
  var screen = start()
  shown = screen.press("{end}\t{end}pK" + each("n", escape))
  expect not shown.contains("Refile") and order(screen) == "News Acme .Bills Tag"
}

test "u works from either list, selects the rule that goes back, and leaves the focus" {
  var screen = start()
  (keys, pane) = each(("", app.Pane.rules), ("\t", app.Pane.messages))
  shown = screen.press("{down}J{home}{keys}u")
  expect shown.contains("Undid the move of Acme. 1 message changed folder.")
  expect order(screen) == "News Acme .Bills Tag"
  expect screen.state.selected_rule == 1 and screen.state.pane == pane
}

test "an undo that refiles a pinned message asks first, even towards its pin's folder" {
  var screen = start()
  (keys, pin, mark) = each(("Kp", "Bills", "✗"), ("pKy", "Inbox", "●"))
  question = screen.press("{end}\t{end}{keys}u")
  expect question.contains("Refile 1 pinned message?") and question.contains("y undo it")
  expect question.contains("Undoing the move of Tag would change:")
  expect question.contains("Last invoice Bills → Inbox (pinned to {pin})")
  expect screen.press("uuK\rp") == question

  declined = screen.press(each("n", escape))
  expect declined.contains("Bills ← Inbox") and order(screen) == "News Tag Acme .Bills"

  shown = screen.press("uy")
  expect shown.contains("Undid the move of Tag. 1 message changed folder.")
  expect shown.contains("{mark} Last invoice Acme › Tag Inbox ← Bills")
  expect screen.state.sorter.pinned_to(2) == pin and screen.state.selected_rule == 3
  expect screen.press("u").contains("Nothing to undo.") and order(screen) == "News Acme .Bills Tag"
}

test "u does nothing while a question, the folders or the report is open" {
  var screen = start()
  opened = screen.press("\t{end}pJJ" + each("\t{home}J", "w", "r"))
  expect screen.press("u") == opened and order(screen) == "Acme .Bills Tag News"
}

test "the help gives u" { expect screen_after("?").contains("u undo the last move") }

test "the details follow the selected rule or message" {
  expect screen_after(down).contains("Intercepted by News: “Monthly invoice”")
  expect screen_after("\t{down}").contains("✓ News: file News, stop")
}

test "the details, the report and a new pin are about the order after a move" {
  expect screen_after("JJ").contains("if subject contains monthly")
  expect screen_after("{end}K\t{end}").contains("Filed in Bills")
  expect screen_after("{end}K\t{end}p").contains("before it leaves Bills.")
  expect not screen_after("r").contains("News steals from Bills")
  expect screen_after("{end}Kr").contains("News steals from Bills")
}

test "Shift and an arrow do what the letter does" {
  (letter, arrow) = each(("K", "A"), ("J", "B"), ("L", "C"), ("H", "D"))
  keys = if letter == "H" { down + down } else { Text(down) }
  shown = screen_after(keys + letter)
  expect shown.contains("Moved") and screen_after("{keys}\x1b[1;2{arrow}") == shown
}

test "only a route or a folder that the last move changed stands out" {
  var screen = start()
  screen.session.send_keys("{end}K")
  frame = screen.session.render((edit provider) => with ui.View = edit provider {
    show(edit screen.state)
  })

  marked = frame.runs().flat_map(runs => runs.filter(run => run.style == changed))
  expect marked.map(run => Text(run.text.trim())) == ["Tag › Acme › Bills", "Bills ← Inbox"]
}

test "Enter shows the selected rule's or message's details in full" {
  (keys, detail) = each((down, "Intercepted by News"), ("\t{down}", "✓ News: file News, stop"))
  shown = screen_after("{keys}\r")
  expect shown.contains(detail) and not shown.contains("Fires Steals")
}

test "the report and the help open and close" {
  var screen = start()
  expect screen.press("r").contains("News steals from Tag")
  expect not screen.press(escape).contains("Stolen messages")
  expect screen.press("?").contains("quit without saving")
  expect not screen.press("q").contains("quit without saving") and not screen.session.has_quit()
}

test "no keys break the screen at any size, or refile a pinned message without a y" (
  choices: List<u8>,
) {
  var screen = start(each((80, 24), (20, 6), (1, 1)))
  for choice in choices.first_items(30) {
    events = screen.session.active_events()
    event = events[choice % events.size]
    before = screen.state.sorter
    screen.session.send_event(event)
    _ = screen.press("")
    for index in 0..before.current.messages.size {
      if not before.is_pinned(index) { continue }
      expect event is :key(:char('y'), _)
        or screen.state.sorter.current.routes[index].folder == before.current.routes[index].folder
    }
  }
}

table Command  | keys: Str   | is_about_message: Bool {
  toggle_pin   | "p"         | true
  pin_to_inbox | "w\r"       | true
  pin_to_news  | "w\x1b[F\r" | true
  find_fix     | "f"         | true
  move_down    | "J"         | false
  move_up      | "K"         | false
  undo         | "u"         | false
}

table Jump      | keys: Str {
  next_misfiled | "m"
  next_refiled  | "n"
  down          | "\x1b[B"
  up            | "\x1b[A"
  home          | "\x1b[H"
  end           | "\x1b[F"
  page_down     | "\x1b[6~"
  click_first   | "\x1b[<0;9;17M\x1b[<0;9;17m"
  click_last    | "\x1b[<0;9;19M\x1b[<0;9;19m"
}

test "a click selects a message" {
  var screen = start()
  _ = screen.press(Jump.click_last.keys)
  expect screen.state.selected_message == 2
}

test "a line about a message goes once another is selected, and a line about a move stays" (
  rounds: List<(Command, [Jump; 2])>,
) {
  var screen = start()
  _ = screen.press("\t")
  for (command, jumps) in rounds.first_items(6) {
    _ = screen.press(command.keys)
    is_asking = screen.state.sorter.pending is not none
    if is_asking { _ = screen.press("y") }
    for jump in jumps {
      (line, selected) = (screen.notice(), screen.state.selected_message)
      _ = screen.press(jump.keys)
      if screen.state.selected_message == selected {
        expect screen.notice() == line or screen.notice().starts_with("No message")
      } else if command.is_about_message and not is_asking and not line.starts_with("No message") {
        expect screen.notice() == ""
      } else {
        expect screen.notice() == line
      }
    }
  }
}

// What the confirmation says before a pinned message goes from `was` to `now`.
fn question(subject: Str, was: Str, now: Str, columns: Int) -> Text {
  outline = rules_file.parse("A: file \"{was}\"\nB: file \"{now}\"").0
  var screen = Screen.new(Sorter.new(outline, [Message.new("ann", subject)]), (columns, 24))
  _ = screen.press("pJ")
  screen.dialog_text("Refile")
}

test "long folder names don't hide which pinned message would move" {
  shown = question("December", "Archive/Newsletters/Weekly", "Finance/Invoices/Unpaid/2027", 80)
  expect shown.contains("December") and shown.contains("Finance/Invoices/Unpaid/2027")
}

type Wordiness = Int where 0 <= it <= 8
type Columns = Int where 60 <= it <= 160

test "the confirmation shows the subject and its folders in full, whatever their lengths" (
  lengths: [Wordiness; 3],
  columns: Columns,
) {
  subject = "Invoice" + " number".repeat(lengths[0])
  (was, now) = ("Old" + "/Archive".repeat(lengths[1]), "New" + "/Finance".repeat(lengths[2]))
  expect question(subject, was, now, columns)
    .contains("{subject.replace(" ", "")}{was}→{now}(pinnedto{was})y")
}
