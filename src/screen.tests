// Runs the view with no terminal, and reads its tables as a user would, by their headings.
import extra/term_ui as ui
import ./app { App }
import ./sorter { Sorter }
import ./view

pub const down = "\x1b[B"
pub const home = "\x1b[H"
pub const end = "\x1b[F"
pub const escape = "\x1b"

pub data Screen { state: App, session: ui.Session, lines: List<Text> = [] }

pub fn Screen.new(take sorter: Sorter, size: (Int, Int) = (100, 30)) -> Screen {
  var screen = Screen { state: App.new(sorter), session: ui.Session.new(size) }
  _ = screen.press("")
  screen
}

// Returns the text on the screen after these keys, with each run of spaces shortened to one.
pub fn Screen.press(edit self, keys: Str) -> Text {
  @session.send_keys(keys)
  frame =
    @session.render((edit provider) => with ui.View = edit provider { view.show(edit @state) })

  @lines = frame.text().lines().map(line => Text(line))
  @lines.map(line => line.words().list().join(" ")).join("\n")
}

// Each row as "name|fires|steals|loses". The numbers end where their headings do.
pub fn Screen.rule_rows(self) -> List<Text> {
  (heading, rows) = @table("Fires")
  rows.filter_map(row => {
    name = cut_out(row, 1, column_of(heading, "Fires") - 1).trim_end()
    numbers = ["Fires", "Steals", "Loses"].map(title => {
      stop = column_of(heading, title) + title.size
      Text(cut_out(row, stop - "unused".size, stop).trim())
    })

    if name.is_empty() { none } else { "{name}|{numbers.join("|")}" }
  })
}

// The names in the list of rules, indented as they're shown, with commas between them.
pub fn Screen.rule_names(self) -> Text { @rule_rows().map(row => row.cut('|').0).join(",") }

// Each row as "pin|subject|route|folder".
pub fn Screen.message_rows(self) -> List<Text> {
  (heading, rows) = @table("Subject")
  starts = ["Subject", "Route", "Folder"].map(title => column_of(heading, title))
  edges = [1, starts[0], starts[1], starts[2], heading.char_count() - 1]
  rows
    .map(row => List.filled_by(4, at => Text(cut_out(row, edges[at], edges[at + 1]).trim())))
    .filter(cells => not cells[1].is_empty())
    .map(cells => cells.join("|"))
}

// The line that says what came of the last command.
pub fn Screen.notice(self) -> Text { @lines[@lines.size - 2].trim() }

// The text inside the dialog that has `title`, with no spaces, so that wrapping doesn't matter.
pub fn Screen.dialog_text(self, title: Str) -> Text {
  top = @lines.find_where(line => line.contains("╭ {title}")) else panic("there's no such dialog")
  left = column_of(@lines[top], "╭ {title}")
  right = left + column_of(cut_out(@lines[top], left, @lines[top].char_count()), "╮")
  var text = ""
  for line in @lines[top + 1..] {
    if cut_out(line, left, left + 1) == "╰" { break }
    text.add(cut_out(line, left + 1, right).replace(" ", ""))
  }

  text
}

// The line of headings that has `title`, and the lines from there to the bottom of its panel.
fn Screen.table(self, title: Str) -> (Text, List<Text>) {
  top = @lines.find_where(line => line.contains(title)) else panic("there's no {title} column")
  count = @lines[top + 1..].find_where(line => line.starts_with("╰")) else panic("it has no end")
  (@lines[top], copy @lines[top + 1..top + 1 + count])
}

fn column_of(heading: Str, title: Str) -> Int { heading.cut_text(title).0.char_count() }

fn cut_out(line: Str, start: Int, stop: Int) -> Text {
  var cell = ""
  for char in line.char_list()[start..stop] { cell.push_char(char) }
  cell
}
