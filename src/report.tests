import ./message { Message }
import ./rules_file

// Returns how often the last rule fired, and what each thief took from it.
fn last_tally(rules: Str) -> (Size, List<(Size, List<Size>)>) {
  entries = rules_file.parse(rules).0.entries
  routes = ["Monthly invoice", "Weekly invoice", "Monthly news"].map(subject => {
    route.replay(entries, Message.new("ann", subject))
  })

  found = tally(entries, routes, entries.size - 1)
  (found.fired, found.stolen_by.map((thief, messages) => (thief, messages)))
}

const monthly = "Monthly: if subject contains monthly then file News\n"
const bills = "Bills: if subject contains invoice then file Bills"

test "a rule that files first steals from a later one" {
  expect last_tally(monthly + bills) == (1, [(0, [0])])
}

test "an unused rule lists every rule that intercepted its messages" {
  expect last_tally(monthly + "Weekly: if subject contains weekly then stop\n" + bills)
    == (0, [(0, [0]), (1, [1])])
}

test "a rule that matches nothing blames nobody" {
  expect last_tally("All: file All, stop\nOdd: if subject is odd then file Odd") == (0, [])
}

test "filing takes nothing from a rule that only labels" {
  expect last_tally("All: file All\nTag: label seen") == (3, [])
}

test "a rule that loses the folder still fires if it labels or stops" {
  expect last_tally(monthly + bills + each(", stop", ", label money")) == (2, [(0, [0])])
}

test "a rule that files and stops is blamed once, and two that share the work are both blamed" {
  expect last_tally("All: file All, stop\n" + bills) == (0, [(0, [0, 1])])
  expect last_tally("All: file All\nHalt: stop\n" + bills) == (0, [(0, [0, 1]), (1, [0, 1])])
}

test "a stop is blamed when it keeps a label from being added" {
  rules = """
    Halt: stop
    Tag: if subject contains invoice then label money
    Bills: if label is money then file Bills
    """
  expect last_tally(rules) == (0, [(0, [0, 1])])
}
