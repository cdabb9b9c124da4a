import ./rules_file
import ./sketch { from_sketch, sketch_of }

fn after(sketch: Str, at: Size, direction: Direction) -> Text {
  moved = from_sketch(sketch).moved(at, direction) else return "refused"
  sketch_of(moved.outline)
}

test "up and down pass a whole neighbor, and take nested rules along" {
  expect after("a .b c .d ..e f", 2, :up) == "c .d ..e a .b f"
  expect after("a .b c .d ..e f", 0, :down) == "c .d ..e a .b f"
  expect after("a .b .c d", 1, :down) == "a .c .b d"
}

test "up and down never leave a shared test" {
  expect after("a .b .c d", 0, :up) == "refused" and after("a .b .c d", 3, :down) == "refused"
  expect after("a .b .c d", 1, :up) == "refused" and after("a .b .c d", 2, :down) == "refused"
}

test "a rule is nested under its neighbor above, as the last there" {
  expect after("a .b c .d e", 2, :inward) == "a .b .c ..d e"
  expect after("a .b", each(0, 1), :inward) == "refused"
}

test "a rule that's taken out of a shared test leaves the others in it" {
  expect after("a .b ..c .d e", 1, :outward) == "a .d b .c e"
  expect after("a .b", 0, :outward) == "refused"
}

fn parent_names(rules: Outline) -> Map<Text, Text> {
  var parents = Map<Text, Text>()
  for at, entry in rules.entries {
    if rules.parent(at) is some(parent) {
      parents[entry.rule.name] = rules.entries[parent].rule.name
    }
  }

  parents
}

test "a move changes no other rule's shared test, and every order can be saved and read back" (
  moves: List<(u8, Direction)>,
) {
  var (rules, pins, layout) =
    rules_file.parse("a: stop\n# b\nb: file B\n\tc: label c\nd: stop\ne: stop")
  for (choice, direction) in moves {
    at = Int(choice) % rules.entries.size
    moved = rules.moved(at, direction) else continue
    var before = parent_names(rules), now = parent_names(moved.outline)
    if direction is :inward | :outward {
      name = rules.entries[at].rule.name
      expect before.swap_remove(name) != now.swap_remove(name)
    }

    expect before == now
    rules = moved.outline
    expect rules_file.parse(rules_file.write(rules, pins, layout)).0 == rules
  }
}

test "a slide passes each neighbor in turn, and names the one that it passed last" {
  rules = from_sketch("a .b c .d e .f g")
  (at, direction, passed) = each((6, Direction.up, "e c a"), (2, Direction.down, "e g"))
  names = rules.slide(at, direction).map(moved => {
    moved.outline.entries[moved.outline.last_passed(moved.at, direction)].rule.name
  })

  expect names.join(" ") == passed
}
