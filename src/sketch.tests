// A sketch is an order in one line, such as "a .b ..c d", where each dot is a level of nesting.
import ./outline { Outline }
import ./rule { Rule }

// Rules that have only names.
pub fn from_sketch(sketch: Str) -> Outline {
  var rules = Outline.new()
  for word in sketch.words() {
    rules.add(Rule { name: word.trim_chars(".") }, word.count("."))
  }

  rules
}

pub fn sketch_of(rules: Outline) -> Text {
  rules.entries.map(entry => ".".repeat(entry.depth) + entry.rule.name).join(" ")
}
