// Draws a whole file of rules, reorders it, and checks every byte of what would be saved.
import codec
import ./message { Message }
import ./outline { Direction, Outline }
import ./rule { Rule, Test, match_key }
import ./rules_file

// Each of these means something somewhere in the format, or is easily lost.
table Piece | text: Str {
  word      | "Bill"
  keyword   | " then "
  accent    | "e\u{301}"
  space     | "  "
  tab       | "\t"
  hash      | "#"
  colon     | ":"
  comma     | ","
  quote     | "\""
  single    | "'"
  curly     | "“"
  backslash | "\\"
  mark      | "\u{feff}"
}

table Gap     | text: Str {
  one         | " "
  wide        | "   "
  tab         | "\t"
  no_break    | "\u{a0}"
  pasted      | "\u{a0} "
  ideographic | "\u{3000}"
}

table Margin | text: Str {
  flush      | ""
  space      | " "
  tab        | "\t"
  form_feed  | "\x0c"
  cr         | "\r"
  no_break   | "\u{a0}"
}

type Phrase = List<Piece> where it.size <= 4
type Value = bare | quoted(Phrase)
type Field = sender_contains | sender_is | subject_contains | subject_is | label_is
type Remark = blank(Gap?) | comment(Gap?, Phrase)
type Remarks = List<Remark> where it.size <= 3
type Values = List<Value> where it.size <= 2
type Checks = List<(Field, Value)> where it.size <= 2

type Draft {
  remarks: Remarks,
  name: Phrase,
  checks: Checks,
  labels: Values,
  folder: Value?,
  stops: Bool,
  depth: u8,
  // How much further the rules under this one are indented.
  step: Gap,
  gap: Gap,
  before_comma: Gap?,
  margin: Margin,
}

type Drafts = List<Draft> where it.size <= 6
type Moves = List<(u8, Direction)> where it.size <= 8

type Sheet {
  has_mark: Bool,
  uses_crlf: Bool,
  ends_its_last_line: Bool,
  heading: Remarks,
  first: Draft,
  others: Drafts,
  ending: Remarks,
}

fn spelled(phrase: Phrase) -> Text { phrase.map(piece => piece.text).join("") }

fn Value.meaning(self) -> Text {
  if self is :quoted(phrase) { "Q{spelled(phrase)}" } else { "Bare#1:a\\b" }
}

fn Value.written(self) -> Text {
  if self is :bare { return @meaning() }
  "\"" + @meaning().replace(`\`, `\\`).replace(`"`, `\"`) + "\""
}

fn Remark.content(self) -> Text {
  if self is :comment(_, phrase) { "#{spelled(phrase)}" } else { "" }
}

fn Remark.written(self) -> Text {
  (:blank(gap) | :comment(gap, _)) = self
  Text(gap?.text else "") + @content()
}

// The rule that a draft stands for, without its comments, worked out without the parser.
fn Draft.rule(self, number: Int) -> Rule {
  gap = @gap.text
  var tests = List<Test>(), clauses = List<Text>()
  for (field, value) in @checks {
    key = match_key(value.meaning())
    tests.push(match field {
      :sender_contains => :sender_contains(key)
      :sender_is => :sender_is(key)
      :subject_contains => :subject_contains(key)
      :subject_is => :subject_is(key)
      :label_is => :has_label(key)
    })

    opener = if clauses.is_empty() { "if" } else { "and" }
    clauses.push("{opener}{gap}{field.name.replace("_", gap)}{gap}{value.written()}")
  }

  var actions = @labels.map(label => "label{gap}{label.written()}")
  if @folder is some(folder) { actions.push("file{gap}{folder.written()}") }
  stops = @stops or (tests.is_empty() and actions.is_empty())
  if stops { actions.push("stop") }
  if not tests.is_empty() and not actions.is_empty() { clauses.push("then") }
  if not actions.is_empty() {
    clauses.push(actions.join("{@before_comma?.text else ""},{gap}"))
  }

  // A name can't hold a colon, and a line that starts with # is a comment.
  start = spelled(@name).replace(":", "")
  Rule {
    name: "{start.trim_start_chars(ascii_set(" \t#"))}{number}",
    wording: clauses.join(gap),
    tests,
    labels: @labels.map(label => match_key(label.meaning())),
    folder: @folder.map(folder => folder.meaning()),
    stops,
  }
}

// A file as a person typed it, and what has to be kept of it.
type Typed { text: Text, rules: Outline, heading: List<Text>, ending: List<Text>, indent: Text }

// A rule, with its depth and its indentation.
type Placed = (Rule, Size, Text)

// The rule above that the first comment of `remarks` is last under, if there is one.
fn owner_of(remarks: [Remark], above: [Placed], next_indent: Str) -> Size? {
  :comment(some(gap), _) =
    try remarks.first_where(remark => remark is :comment(_, _)) else return none
  if gap.text == next_indent or not gap.text.starts_with(next_indent) { return none }
  above.find_last_where(((_, _, indent)) => gap.text != indent and gap.text.starts_with(indent))
}

// Returns the remarks that aren't under any of the rules above.
fn unowned(remarks: [Remark], edit above: List<Placed>, next_indent: Str) -> List<Text> {
  var rest = List<Text>()
  for at, remark in remarks {
    match owner_of(remarks[at..], above, next_indent) {
      some(owner) => above[owner].0.closing_comments.push(remark.content())
      none => rest.push(remark.content())
    }
  }

  rest
}

fn Sheet.typed(self) -> Typed {
  var heading = @heading.map(remark => remark.written())
  if not heading.is_empty() { heading.push("") }

  // Above the first rule, a blank line would end the heading.
  var drafts: List<Draft> = [@first]
  drafts[0].remarks = @first.remarks.filter(remark => remark is :comment(_, _))
  drafts.extend(@others)

  var lines = copy heading, placed = List<Placed>(), indents: List<Text> = [""], step: Text = "  "
  for number, draft in drafts {
    depth = Int(draft.depth) % indents.size
    indents.truncate(depth + 1)
    if depth == 1 { step = indents[1] }
    var rule = draft.rule(number)
    rule.comments = unowned(draft.remarks, edit placed, indents[depth])

    // At the very start of a file, a byte order mark isn't part of a name.
    if number == 0 { rule.name = "First {rule.name}" }
    margin = draft.margin.text
    for remark in draft.remarks { lines.push(remark.written()) }
    lines.push("{indents[depth]}{rule.name}{margin}:{margin}{rule.wording}{margin}")
    indents.push(indents[depth] + draft.step.text)
    placed.push((rule, depth, indents[depth]))
  }

  ending = unowned(@ending, edit placed, "")
  var rules = Outline.new()
  for (rule, depth, _) in placed { rules.add(rule, depth) }

  for remark in @ending { lines.push(remark.written()) }
  var text = @joined(lines)
  if not @ends_its_last_line and not lines[lines.size - 1].is_empty() {
    text = text.trim_suffix(@line_ending())
  }

  Typed { text, rules, heading, ending, indent: step }
}

fn Sheet.line_ending(self) -> Str {
  if @uses_crlf { "\r\n" } else { "\n" }
}

fn Sheet.joined(self, lines: [Text]) -> Text {
  Text(if @has_mark { "\u{feff}" } else { "" }) + lines.join(@line_ending()) + @line_ending()
}

fn reordered(take rules: Outline, moves: Moves) -> Outline {
  for (choice, direction) in moves {
    if rules.moved(Int(choice) % rules.entries.size, direction) is some(moved) {
      rules = moved.outline
    }
  }

  rules
}

// Leaves out the comments above each rule, since those that reach the top of a file may join its
// heading.
fn without_comments(rules: Outline) -> List<(Size, Rule)> {
  rules.entries.map(entry => (entry.depth, Rule { ..entry.rule.value, comments: [] }))
}

test "a file is read as the rules that were typed" (sheet: Sheet) {
  typed = sheet.typed()
  expect rules_file.parse(typed.text).0 == typed.rules
}

test "a saved order has each rule once, in its own words and under its own comments" (
  sheet: Sheet,
  moves: Moves,
) {
  typed = sheet.typed()
  (rules, pins, layout) = rules_file.parse(typed.text)
  wanted = reordered(typed.rules, moves)
  var lines = copy typed.heading
  for at, entry in wanted.entries {
    indent = typed.indent.repeat(entry.depth)
    for comment in entry.rule.comments {
      lines.push(if comment == "" { "" } else { indent + comment })
    }

    lines.push("{indent}{entry.rule.name}: {entry.rule.wording}")

    // Each rule that has no more under it is closed, from the inside out.
    for depth in reverse (wanted.entries.get(at + 1)?.depth else 0)..entry.depth + 1 {
      closed = wanted.entries[..at + 1].last_where(open => open.depth == depth)
        else panic("no level is skipped")
      for comment in closed.rule.closing_comments {
        lines.push(if comment == "" { "" } else { typed.indent.repeat(depth + 1) + comment })
      }
    }
  }

  lines.extend(typed.ending)

  // One CR LF anywhere sets the line ending, and a name's own mark needs the file's before it.
  expected = Sheet {
    ..sheet,
    uses_crlf: typed.text.contains("\r\n"),
    has_mark: sheet.has_mark or lines[0].starts_with("\u{feff}"),
  }

  saved = rules_file.write(reordered(rules, moves), pins, layout)
  expect saved == expected.joined(lines)
  expect without_comments(rules_file.parse(saved).0) == without_comments(wanted)
}

test "whatever is slipped into a file, if it's accepted then its rules survive a save" (
  sheet: Sheet,
  place: u16,
  slip: Char,
  moves: Moves,
) {
  var chars = sheet.typed().text.char_list(), text = ""
  chars.insert(Int(place) % (chars.size + 1), each(slip, '\r', '\n', '\x0b', '\u{a0}', '\u{feff}'))
  for char in chars { text.push_char(char) }
  (rules, pins, layout) = rules_file.parse(text) catch _ { return }
  if rules.entries.is_empty() { return }

  wanted = reordered(rules, moves)
  saved = rules_file.write(wanted, pins, layout)
  expect without_comments(rules_file.parse(saved).0) == without_comments(wanted)
}

// An encoded header can hold any character, even a line ending.
type Glyph = piece(Piece) | gap(Gap) | margin(Margin) | line_feed | other(Char)
type Header = List<Glyph> where it.size <= 4

fn encoded(glyphs: [Glyph]) -> Text {
  text = glyphs
    .map(glyph => match glyph {
      :piece(piece) => Text(piece.text)
      :gap(gap) => Text(gap.text)
      :margin(margin) => Text(margin.text)
      :line_feed => "\n"
      :other(char) => "{char}"
    })
    .join("")

  if text.is_empty() { "" } else { "=?utf-8?B?{codec.base64(text)}?=" }
}

test "pins are read back as they were saved, in order, and cover the same samples" (
  sheet: Sheet,
  drawn: List<(Header, Header, Value)>,
) {
  var (rules, pins, layout) = rules_file.parse(sheet.typed().text)
  samples = drawn.map(((from, subject, _)) => Message.new(encoded(from), encoded(subject)))
  for index, sample in samples { pins.put(sample, drawn[index].2.meaning()) }

  saved = rules_file.write(rules, pins, layout)
  (rules_again, pins_again, layout_again) = rules_file.parse(saved)
  expect pins_again.by_key.into_list() == pins.by_key.into_list()
  expect samples.all(sample => pins_again.folder_of(sample) is not none)
  expect without_comments(rules_again) == without_comments(rules)
  expect rules_file.write(rules_again, pins_again, layout_again) == saved
}

type Width = Int where 0 <= it <= 7
type Row = rule(u8) | comment(Width) | blank
type Rows = List<Row> where it.size <= 12

// Each rule and comment has its own number, and each level of rules is two spaces further in.
fn page_of(rows: Rows) -> Text {
  var text = "First: stop\n", depth = 0
  for number, row in rows {
    if row is :rule(choice) { depth = Int(choice) % (depth + 2) }
    text.add(match row {
      :rule(_) => "{"  ".repeat(depth)}R{number}: stop\n"
      :comment(width) => "{" ".repeat(width)}# {number}\n"
      :blank => "\n"
    })
  }

  text
}

fn width_of(line: Str) -> Int { line.size - line.trim_start().size }

// Where a reader of the file would say that a comment is.
type Spot = under(rule: Text, is_last: Bool, inset: Int) | above(Text) | at_end

fn spots_in(text: Str) -> List<(Text, Spot)> {
  var spots = List<(Text, Spot)>()
  lines = text.lines()
  for at, line in lines {
    if not line.contains("#") { continue }
    next = lines[at..].first_where(other => other.contains(":"))
    owner =
      lines[..at].last_where(other => other.contains(":") and width_of(other) < width_of(line))
    next_width = next.map(other => width_of(other)) else 0
    spot: Spot = if owner is some(rule) and width_of(line) > next_width {
      :under(rule.trim(), next_width <= width_of(rule), width_of(line) - width_of(rule))
    } else if next is some(rule) {
      :above(rule.trim())
    } else {
      :at_end
    }

    spots.push((line.trim(), spot))
  }

  spots.sorted_by(found => found.0)
}

test "every comment is saved once, and stays under or above its rule from run to run" (
  rows: Rows,
  runs: [Moves; 2],
) {
  var text = page_of(rows)
  for moves in runs {
    (rules, pins, layout) = rules_file.parse(text)
    saved = rules_file.write(reordered(rules, moves), pins, layout)
    spots = spots_in(saved)
    expect spots.map(found => found.0) == spots_in(text).map(found => found.0)
    for (comment, was) in spots_in(text) {
      // The last run's moves may have taken it to the top of the file, to become a heading.
      if layout.heading.has(comment) { continue }
      expect spots.has(
        (comment, if was is :under(rule, _, _) { :under(rule, true, 2) } else { was })
      )
    }

    text = saved
  }
}
