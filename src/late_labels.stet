// Explains a rule that misses a message only because a label is added after it's tested.
import ./message { Message }
import ./outline { Outline }
import ./route { Route }
import ./rule { Test }

pub data LateLabel { label: Text, added_by: Size }

// All that a rule asks of a message, with the tests of the rules that it's nested under.
pub type Needs { header_tests: List<Test> = [], labels: List<LabelNeed> = [] }

// `adders` are the rules that can add the label, in order.
type LabelNeed { label: Text, tested_at: Size, adders: List<Size> }

pub fn needs_of(rules: Outline, turn: Size) -> Needs {
  var needs = Needs {}, next: Size? = turn
  while next is some(at) {
    for test in rules.entries[at].rule.tests {
      if test is :has_label(label) {
        needs.labels.push(LabelNeed { label, tested_at: at, adders: adders_of(rules, label) })
      } else {
        needs.header_tests.push(test)
      }
    }

    next = rules.parent(at)
  }

  needs
}

fn adders_of(rules: Outline, label: Text) -> List<Size> {
  var adders = List<Size>()
  for at, entry in rules.entries {
    if entry.rule.labels.has(label) { adders.push(at) }
  }

  adders
}

// Returns the labels that come too late, or nothing if the message fails some other need too.
pub fn Needs.late_for(self, sample: Message, taken: Route) -> List<LateLabel> {
  var late = List<LateLabel>()
  for need in @labels {
    added_by = need.adders.first_where(adder => taken.matched[adder]) else return []
    if added_by > need.tested_at {
      _ = late.push_unique(LateLabel { label: need.label, added_by })
    }
  }

  if late.is_empty() or not @header_tests.all(test => route.passes(test, sample, Set())) {
    return []
  }

  late
}

// Counts the samples for which each label comes too late for the rule at `turn`.
pub fn count(
  rules: Outline,
  messages: [Frozen<Message>],
  routes: [Route],
  turn: Size,
) -> Map<LateLabel, Int> {
  needs = needs_of(rules, turn)
  var counts = Map<LateLabel, Int>()
  for index, taken in routes {
    for late in needs.late_for(messages[index].value, taken) { counts.increment(late) }
  }

  counts
}
