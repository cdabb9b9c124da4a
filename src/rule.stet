// One filing rule, and how it's written:
//
//     Invoices: if sender contains acme.example and label is money then file Invoices, stop
import scan
import unicode

// Each test holds its text as `match_key` gives it.
pub type Test =
  | sender_contains(Text)
  | sender_is(Text)
  | subject_contains(Text)
  | subject_is(Text)
  | has_label(Text)

pub data Rule {
  name: Text,
  // What follows the name's colon, as the user wrote it.
  wording: Text = "",
  // All of these have to pass, so a rule with no tests matches every message.
  tests: List<Test> = [],
  labels: List<Text> = [],
  folder: Text? = none,
  stops: Bool = false,
  // The comments and blank lines above the rule in its file, which move with it.
  comments: List<Text> = [],
  // Those that come last under it, below any rules that are nested there. They move with it too.
  closing_comments: List<Text> = [],
}

pub data BadRule { reason: Text }

// Returns `text` in a form that ignores case, the kind of each space, and how an accented letter
// was encoded.
pub fn match_key(text: Str) -> Text {
  spaced = with_plain_spaces(text)
  if spaced.is_ascii() {
    spaced.lower_ascii()
  } else {
    unicode.nfc(unicode.fold_full(unicode.nfd(spaced)))
  }
}

pub fn with_plain_spaces(text: Str) -> Text {
  var spaced = ""
  for char in text.chars {
    spaced.push_char(if char.is_space() { ' ' } else { char })
  }

  spaced
}

pub fn parse(line: Str) -> Rule {
  (name, some(rest)) = line.cut(':') else fail expected("a name and a colon")
  if name.is_blank() { fail expected("a name before the colon") }

  // The rule has to mean what its wording does, since that's all that is saved.
  wording = unicode.trim(rest)
  var rule = Rule { name: unicode.trim(name), wording }, input = scan.new(wording)

  if eat_keyword(edit input, "if") {
    rule.tests.push(parse_test(edit input))
    while eat_keyword(edit input, "and") { rule.tests.push(parse_test(edit input)) }

    // A rule with no actions is a shared test for the rules that are nested under it.
    if input.is_at_end() { return rule }
    if not eat_keyword(edit input, "then") { fail expected("`and` or `then` after a test") }
  }

  parse_action(edit input, edit rule)
  while eat_mark(edit input, ",") { parse_action(edit input, edit rule) }
  if not input.is_at_end() { fail expected("a comma between actions") }
  rule
}

fn parse_test(edit input: scan.Scanner) -> Test {
  field = eat_word(edit input)
  comparison = eat_word(edit input)
  match (field, comparison) {
    ("sender", "contains") => :sender_contains(match_key(parse_text(edit input)))
    ("sender", "is") => :sender_is(match_key(parse_text(edit input)))
    ("subject", "contains") => :subject_contains(match_key(parse_text(edit input)))
    ("subject", "is") => :subject_is(match_key(parse_text(edit input)))
    ("label", "is") => :has_label(match_key(parse_name(edit input)))
    ("sender" | "subject", _) => fail expected("`contains` or `is` after `{field}`")
    ("label", _) => fail expected("`is` after `label`")
    else => fail expected("a test of `sender`, `subject` or `label`")
  }
}

fn parse_action(edit input: scan.Scanner, edit rule: Rule) {
  if rule.stops { fail BadRule { reason: "`stop` has to be the last action" } }
  match eat_word(edit input) {
    "label" => rule.labels.push(match_key(parse_name(edit input)))
    "file" if rule.folder is none => rule.folder = parse_name(edit input)
    "file" => fail BadRule { reason: "a rule can file a message in only one folder" }
    "stop" => rule.stops = true
    else => fail expected("an action: `label`, `file` or `stop`")
  }
}

fn parse_name(edit input: scan.Scanner) -> Text {
  name = parse_text(edit input)
  if name.is_blank() {
    fail BadRule { reason: "a label or a folder can't be blank" }
  }

  name
}

// Reads one word, or text in double quotes.
fn parse_text(edit input: scan.Scanner) -> Text {
  if not eat_mark(edit input, "\"") {
    word = eat_word(edit input)
    if word.is_empty() { fail expected("a word, or text in double quotes") }
    if wrong_quotes.any(mark => word.starts_with(mark)) {
      fail BadRule { reason: "use straight double quotes, since {word} opens with another kind" }
    }

    return word
  }

  parse_to_closing_quote(edit input)
}

// A backslash escapes a quote or a backslash.
fn parse_to_closing_quote(edit input: scan.Scanner) -> Text {
  var text = ""
  loop {
    text.add(input.eat_until_one_of(quote_or_escape))
    if input.eat("\"") { return text }
    if input.eat("\\\"") {
      text.add("\"")
    } else if input.eat("\\\\") or input.eat("\\") {
      text.add("\\")
    } else {
      fail expected("a closing quote")
    }
  }
}

// Reads a line that has only texts in double quotes.
pub fn parse_quoted_texts(line: Str) -> List<Text> {
  var texts = List<Text>(), input = scan.new(line)
  while eat_mark(edit input, "\"") { texts.push(parse_to_closing_quote(edit input)) }
  if not input.is_at_end() { fail expected("text in straight double quotes") }
  texts
}

pub fn quoted(text: Str) -> Text { "\"" + text.replace(`\`, `\\`).replace(`"`, `\"`) + "\"" }

// A word that opens with one of these was meant to be quoted, so it wouldn't match as it stands.
const wrong_quotes: List<Text> = ["'", "‘", "’", "“", "”", "„"]

const quote_or_escape = ascii_set("\"\\")

// Text that's pasted from a web page has no-break spaces, which the scanner wouldn't skip.
fn skip_spaces(edit input: scan.Scanner) { _ = input.eat_chars_while(char => char.is_space()) }

fn eat_word(edit input: scan.Scanner) -> Text {
  skip_spaces(edit input)
  input.eat_chars_while(char => not char.is_space() and char is not ',' | '"')
}

fn eat_mark(edit input: scan.Scanner, mark: Str) -> Bool {
  skip_spaces(edit input)
  input.eat(mark)
}

fn eat_keyword(edit input: scan.Scanner, keyword: Str) -> Bool {
  var ahead = copy input
  if eat_word(edit ahead) != keyword { return false }
  input = ahead
  true
}

fn expected(what: Str) -> BadRule { BadRule { reason: "expected {what}" } }
