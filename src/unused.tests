// Rules that are called unused although they may look right, as README.md warns.
import io
import ./main { first_screen, save_example }
import ./screen { Screen }

with main

fn screen_with(rules: Str) -> Screen {
  save_example()
  io.save("rules", rules)
  first_screen()
}

test "a mark that isn't one of the six wrong quotes is a letter" {
  var shown = screen_with("A: if subject contains «invoice» then file A\n")
  expect shown.press("r").contains("Unused on these samples │\n│ A │\n│ No sample passes its tests")
}

test "a rule that loses all its mail is unused, even while one under it fires" {
  rules = """
    Early: if sender contains @office.example then file Early
    Work: if sender contains @office.example then file Work
      Boss: if sender is dana@office.example then label boss
    """
  var shown = screen_with(rules)
  expect shown.rule_rows() == ["Early|2|2|", "Work|unused||2", "  Boss|1||"]
  expect shown.press("r")
    .contains("│ Work │\n│ Intercepted by Early: “Budget due today” and 1 more")
}
