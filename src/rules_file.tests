const commented = """
  # My rules

  # About Acme
  Acme: if sender contains acme
      # About bills
      Bills: if subject contains "bill #"  then file Bills
          Late: if subject contains late then label late

      News: file News
  Rest: stop
  # The end

  """

fn depths(text: Str) -> List<Size> { parse(text).0.entries.map(entry => entry.depth) }

fn rewritten(text: Str) -> Text {
  (rules, pins, layout) = parse(text)
  write(rules, pins, layout)
}

test "indentation nests the rules" {
  expect depths(commented) == [0, 1, 2, 1, 0]
  expect depths("A: stop\n\tB: stop\nC: stop\n D: stop") == [0, 1, 0, 1]
  expect depths("") == []
}

test "a comment belongs to the rule below it, unless it heads the file" {
  (rules, _, layout) = parse(commented)
  expect layout.heading == ["# My rules", ""] and layout.ending == ["# The end"]
  expect rules.entries[0].rule.comments == ["# About Acme"]
  expect rules.entries[1].rule.comments == ["# About bills"]
}

test "a comment that's deeper than the next rule goes last under the nearest that's less deep" {
  expect rewritten("A: stop\n  B: stop\n # a\n# c\n   # b\nC: stop\n")
    == "A: stop\n  B: stop\n    # b\n  # a\n# c\nC: stop\n"
  expect rewritten("A: stop\n    # a\n  B: stop\n") == "A: stop\n  B: stop\n  # a\n"
}

test "a blank line stays above the comment that closes a rule" {
  text = "A: stop\n\tB: stop\n\n\t# a\n\nC: stop\n\t# c\n\n# End\n"
  expect rewritten(text) == text
}

test "a file is written back as it was" {
  text = each("", byte_order_mark) + commented.replace("\n", each("\n", "\r\n"))
  expect rewritten(text) == text
}

test "the first rule's comments are indented like any other's" {
  expect rewritten("  # Top\n\n   # About A\nA: stop\n") == "  # Top\n\n# About A\nA: stop\n"
}

test "a name that begins with a byte order mark keeps it at the top of the file" {
  name = byte_order_mark + each("A", "# B")
  (rules, pins, layout) = parse(each("", byte_order_mark) + "A: stop\n{name}: stop\n")
  moved = rules.moved(1, :up) else panic("it can move up")
  expect parse(write(moved.outline, pins, layout)).0 == moved.outline
}

test "a mistake is reported with its line" {
  expect parse("# hello\n\nA stop") fails BadLine {
    number: 3,
    reason: "expected a name and a colon",
  }

  expect parse("A: stop\na: stop") fails BadLine {
    number: 2,
    reason: "another rule is already named a",
  }

  expect parse("  A: stop") fails BadLine { number: 1, .. }
  expect parse("A: stop\n    B: stop\n  C: stop") fails BadLine { number: 3, .. }
  expect parse("A: stop\n  B: stop\n\tC: stop") fails BadLine { number: 3, .. }
}

test "a rule that's indented with no-break spaces, as on a web page, is nested" {
  expect depths("Acme: if sender contains acme\n\u{a0}\u{a0}Bills: file Bills") == [0, 1]
}

test "pins end the file, and blank lines among them are ignored" {
  text = "A: stop\n# End\n [pins] \n\n  \"a\tb\"\u{a0}\"c\\d\"  \"E\tF\" \n \n\"\" \"\" \"G\""
  ending = each("\n", "\r\n")
  expect rewritten(text.replace("\n", ending))
    == "A: stop\n# End\n[pins]\n\"a b\" \"c\\\\d\" \"E\tF\"\n\"\" \"\" \"G\"\n".replace(
      "\n",
      ending,
    )
  expect rewritten("A: stop\n[pins]\n\n") == "A: stop\n"
  expect depths("[pins]: stop\n# [pins]\nB: stop") == [0, 0]
}

test "any other line among the pins is reported" {
  line = each(
    "# A comment",
    "[pins]",
    `x y Z`,
    `"x" "y" Z`,
    `"x" "y" "Z`,
    `"x" "y" "Z" "W"`,
    `"x" "y" "Z" # why`,
    `"x" "y" " "`,
    `“x” “y” “Z”`,
    "\"A\tB\" \"C\" \"D\"",
  )
  expect parse("A: stop\n[pins]\n\"a b\" \"c\" \"D\"\n\n{line}") fails BadLine { number: 5, .. }
}
