// Explains a rule that misses a message only because a label is added after it's tested.
import ./message { Message }
import ./outline { Entry, Outline, encloses }
import ./route { Route, is_added_before }
import ./rule { Test }

part proofs/late_labels

pub data LateLabel { label: Text, added_by: Size }

// All that a rule asks of a message, with the tests of the rules that it's nested under.
type Needs { header_tests: List<Test> = [], labels: List<LabelNeed> = [] }

// `adders` are the rules that can add the label, in order.
type LabelNeed { label: Text, tested_at: Size, adders: List<Size> }

// The rule at `at` has `test`, and is the one at `turn` or any that it's nested under.
pub spec fn asks(entries: [Entry], turn: Int, at: Int, test: Test) -> Bool {
  0 <= at < entries.size
    and (at == turn or encloses(entries, at, turn))
    and entries[at].rule.tests.has(test)
}

// The label is first added after a test of it that the rule at `turn` depends on, and the message
// would pass all such tests if they saw every label that it ever gets.
pub spec fn is_late(
  entries: [Entry],
  sample: Message,
  matched: [Bool],
  turn: Int,
  late: LateLabel,
) -> Bool {
  is_added_before(entries, matched, late.added_by + 1, late.label)
    and not is_added_before(entries, matched, late.added_by, late.label)
    and (any at in 0..late.added_by { asks(entries, turn, at, :has_label(late.label)) })
    and every at in 0..entries.size {
      every test: Test {
        if asks(entries, turn, at, test) {
          match test {
            :has_label(label) => is_added_before(entries, matched, entries.size, label)
            else => route.passes(test, sample, Set())
          }
        }
      }
    }
}

// Returns the labels that come too late for the rule at `turn` to get one message.
pub fn find(rules: Outline, turn: Size, sample: Message, taken: Route) -> List<LateLabel> {
  require turn < rules.entries.size, taken.matched.size == rules.entries.size

  claim every late: LateLabel {
    result.has(late) == is_late(rules.entries, sample, taken.matched, turn, late)
  }

  needs = needs_of(rules, turn)
  prove every late: LateLabel {
    needs.find_late(sample, taken.matched, late)
      == is_late(rules.entries, sample, taken.matched, turn, late)
  } by {
    needs_decide(rules.entries, turn, needs, sample, taken.matched, late)
  }

  needs.late_for(sample, taken)
}

fn needs_of(rules: Outline, turn: Size) -> Needs {
  require turn < rules.entries.size

  claim result.are_asked(rules.entries, turn) and result.cover(rules.entries, turn, 0)

  var needs = Needs {}, next: Size? = turn
  while next is some(at) {
    invariant if next is some(outer) { outer == turn or encloses(rules.entries, outer, turn) }
    invariant needs.cover(rules.entries, turn, if next is some(outer) { outer + 1 } else { 0 })

    for done, test in rules.entries[at].rule.tests {
      invariant needs.are_asked(rules.entries, turn)
      invariant every earlier in rules.entries[at].rule.tests[..done] { needs.has(at, earlier) }

      if test is :has_label(label) {
        needs.labels.push(LabelNeed { label, tested_at: at, adders: adders_of(rules, label) })
      } else {
        needs.header_tests.push(test)
      }
    }

    next = rules.parent(at)
  }

  needs
}

fn adders_of(rules: Outline, label: Text) -> List<Size> {
  claim lists_adders(rules.entries, label, result)

  var adders = List<Size>()
  for at, entry in rules.entries {
    if entry.rule.labels.has(label) { adders.push(at) }
  }

  adders
}

// Returns the labels that come too late, or nothing if the message fails some other need too.
fn Needs.late_for(self, sample: Message, taken: Route) -> List<LateLabel> {
  claim every found: LateLabel { result.count(each => each == found) <= 1 }
  claim every found: LateLabel {
    result.has(found) == @find_late(sample, taken.matched, found)
  }

  var late = List<LateLabel>()
  for done, need in @labels {
    invariant every found: LateLabel {
      late.has(found) == any earlier in @labels[..done] { earlier.is_late(taken.matched, found) }
    }

    added_by = need.adders.first_where(adder => taken.matched[adder]) else return []
    if added_by > need.tested_at {
      _ = late.push_unique(LateLabel { label: need.label, added_by })
    }
  }

  if late.is_empty() or not @header_tests.all(test => route.passes(test, sample, Set())) {
    return []
  }

  late
}

// For how many of the first `end` samples a label is late.
spec fn late_count(
  entries: [Entry],
  messages: [Frozen<Message>],
  routes: [Route],
  turn: Int,
  late: LateLabel,
  end: Int,
) -> Int {
  range_list(0, end).count(
    index => index < messages.size
      and index < routes.size
      and is_late(entries, messages[index].value, routes[index].matched, turn, late)
  )
}

// Counts the samples for which each label comes too late for the rule at `turn`.
pub fn count(
  rules: Outline,
  messages: [Frozen<Message>],
  routes: [Route],
  turn: Size,
) -> Map<LateLabel, Int> {
  require turn < rules.entries.size

  claim every late: LateLabel {
    (result.get(late) else 0)
      == late_count(rules.entries, messages, routes, turn, late, routes.size)
  }

  claim every _, samples in result { samples > 0 }

  needs = needs_of(rules, turn)
  var counts = Map<LateLabel, Int>()
  for index, taken in routes {
    invariant every _, samples in counts { samples > 0 }
    invariant every late: LateLabel {
      (counts.get(late) else 0) == late_count(rules.entries, messages, routes, turn, late, index)
    }

    found = needs.late_for(messages[index].value, taken)
    prove every late: LateLabel {
      found.has(late) == is_late(rules.entries, messages[index].value, taken.matched, turn, late)
    } by {
      needs_decide(rules.entries, turn, needs, messages[index].value, taken.matched, late)
    }

    spec before = counts
    for done, late in found {
      invariant every _, samples in counts { samples > 0 }
      invariant every other: LateLabel {
        (counts.get(other) else 0)
          == (before.get(other) else 0) + found[..done].count(each => each == other)
      }

      counts.increment(late)
    }
  }

  counts
}
