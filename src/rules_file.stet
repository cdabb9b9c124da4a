// The file of rules: one rule on each line, indented under the rule whose test it shares. Any
// pins end it.
import unicode
import ./outline { Outline }
import ./pins { Pins }
import ./rule { Rule }

const byte_order_mark = "\u{feff}"
const pins_heading = "[pins]"

// All that a file holds besides its rules and pins, so that saving a new order can keep it.
pub data Layout {
  has_byte_order_mark: Bool = false,
  line_ending: Text = "\n",
  indent: Text = "  ",
  // The comments at the top that a blank line sets apart from the first rule.
  heading: List<Text> = [],
  // The comments after the last rule that aren't under any.
  ending: List<Text> = [],
}

pub data BadLine { number: Int, reason: Text }

// A rule that has been read, and may still gain comments from the lines below it.
type RuleLine { rule: Rule, indent: Text, depth: Size }

pub fn parse(text: Str) -> (Outline, Pins, Layout) {
  var above = List<RuleLine>(), names = Set<Text>(), comments = List<Text>(), indents = List<Text>()
  var layout = Layout {
    has_byte_order_mark: text.starts_with(byte_order_mark),
    line_ending: if text.contains("\r\n") { "\r\n" } else { "\n" },
  }

  // `lines` drops the byte order mark.
  lines = text.lines()
  rules_end = lines.find_where(line => unicode.trim(line) == pins_heading) else lines.size
  for index, line in lines[..rules_end] {
    number = index + 1
    (indent, content) = split_indent(line)
    if content.is_empty() or content.starts_with("#") {
      comments.push(line)
      continue
    }

    depth = enter_level(edit indents, indent)
      else fail BadLine { number, reason: "the indentation doesn't line up with a rule above" }
    if depth == 1 { layout.indent = indent }

    var parsed = rule.parse(content) catch e { fail BadLine { number, reason: e.reason } }
    if not names.add(rule.match_key(parsed.name)) {
      fail BadLine { number, reason: "another rule is already named {parsed.name}" }
    }

    if above.is_empty() { layout.heading = take_heading(edit comments) }
    parsed.comments = share_out(replace(edit comments, []), edit above, next_indent: indent)
    above.push(RuleLine { rule: parsed, indent, depth })
  }

  layout.ending = share_out(comments, edit above, next_indent: "")
  var rules = Outline.new()
  for line in take above { rules.add(line.rule, line.depth) }
  (rules, parse_pins(lines, rules_end + 1), layout)
}

fn parse_pins(lines: [Str], start: Int) -> Pins {
  var pins = Pins.new()
  for index in start..lines.size {
    if lines[index].is_blank() { continue }
    pins.add_line(lines[index]) catch e { fail BadLine { number: index + 1, reason: e.reason } }
  }

  pins
}

fn split_indent(line: Str) -> (Str, Str) {
  unicode.split_prefix_where(line, char => char.is_space())
}

// `indents` holds the indentation of the previous rule and of those that it's nested under. Returns
// the depth of a rule that has `indent`, or none if that fits no level.
fn enter_level(edit indents: List<Text>, indent: Str) -> Size? {
  if indents.find_where(open => open == indent) is some(depth) {
    indents.truncate(depth + 1)
    return depth
  }

  fits = if indents.last() is some(above) { is_deeper(indent, above) } else { indent == "" }
  if not fits { return none }
  indents.push(indent)
  indents.size - 1
}

fn is_deeper(indent: Str, other: Str) -> Bool {
  indent.size > other.size and indent.starts_with(other)
}

// Removes and returns the lines up to the last blank one.
fn take_heading(edit comments: List<Text>) -> List<Text> {
  last_blank = comments.find_last_where(line => line.is_blank()) else return []
  about_first_rule = comments.split_off(last_blank + 1)
  replace(edit comments, about_first_rule)
}

// Gives each comment that's deeper than the next rule to the nearest rule above that's indented
// less, and returns the others, unindented. A blank line stays with what's below it.
fn share_out(lines: [Text], edit above: List<RuleLine>, next_indent: Str) -> List<Text> {
  var others = List<Text>(), held = List<Text>()
  for line in lines {
    (indent, content) = split_indent(line)
    held.push(content)
    if content.is_empty() { continue }
    if is_deeper(indent, next_indent)
        and above.find_last_where(owner => is_deeper(indent, owner.indent)) is some(at) {
      above[at].rule.closing_comments.extend(held)
    } else {
      others.extend(held)
    }

    held.clear()
  }

  others + held
}

fn indented(comments: [Text], indent: Str) -> List<Text> {
  comments.map(comment => if comment.is_empty() { "" } else { indent + comment })
}

pub fn write(rules: Outline, pins: Pins, layout: Layout) -> Text {
  var lines = copy layout.heading

  // The closing comments of the last rule and of those that it's nested under, outermost first.
  var closings = List<List<Text>>()
  for entry in rules.entries {
    for closing in reverse closings.split_off(entry.depth) { lines.extend(closing) }
    indent = layout.indent.repeat(entry.depth)
    lines.append(indented(entry.rule.comments, indent))
    lines.push("{indent}{entry.rule.name}: {entry.rule.wording}")
    closings.push(indented(entry.rule.closing_comments, indent + layout.indent))
  }

  for closing in reverse closings { lines.extend(closing) }
  lines.extend(layout.ending)
  if not pins.by_key.is_empty() { lines.push(pins_heading) }
  for _, pin in pins.by_key { lines.push(pin.line()) }

  // Joining two files can leave a mark in a name. At the top, it would be read as the file's own.
  starts_with_mark = lines.first() is some(line) and line.starts_with(byte_order_mark)
  var text: Text = if layout.has_byte_order_mark or starts_with_mark { byte_order_mark } else { "" }
  for line in lines { text.add(line + layout.line_ending) }
  text
}
