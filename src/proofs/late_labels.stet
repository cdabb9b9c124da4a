// Shows that a rule's Needs say the same as its tests and those of the rules that it's under.
part of late_labels

spec fn lists_adders(entries: [Entry], label: Text, adders: [Size]) -> Bool {
  adders.is_sorted() and every at: Size {
    adders.has(at) == (at < entries.size and entries[at].rule.labels.has(label))
  }
}

spec fn Needs.has(self, at: Int, test: Test) -> Bool {
  match test {
    :has_label(label) => any need in @labels { need.label == label and need.tested_at == at }
    else => @header_tests.has(test)
  }
}

// Nothing is needed that the rule at `turn` doesn't ask.
spec fn Needs.are_asked(self, entries: [Entry], turn: Int) -> Bool {
  (every need in @labels {
    asks(entries, turn, need.tested_at, :has_label(need.label))
      and lists_adders(entries, need.label, need.adders)
  })
    and every test in @header_tests {
      test is not :has_label(_) and any at in 0..entries.size { asks(entries, turn, at, test) }
    }
}

// All that it asks by the rules at `from` and later is needed.
spec fn Needs.cover(self, entries: [Entry], turn: Int, from: Int) -> Bool {
  every at in from..entries.size {
    every test: Test {
      if asks(entries, turn, at, test) { @has(at, test) }
    }
  }
}

spec fn LabelNeed.added_by(self, matched: [Bool]) -> Size? {
  @adders.first_where(adder => adder < matched.size and matched[adder])
}

spec fn LabelNeed.is_late(self, matched: [Bool], late: LateLabel) -> Bool {
  late.label == @label and late.added_by > @tested_at and @added_by(matched) == late.added_by
}

spec fn Needs.find_late(self, sample: Message, matched: [Bool], late: LateLabel) -> Bool {
  (every test in @header_tests { route.passes(test, sample, Set()) })
    and (every need in @labels { need.added_by(matched) is not none })
    and any need in @labels { need.is_late(matched, late) }
}

proof fn first_adder(entries: [Entry], matched: [Bool], need: LabelNeed, at: Size) {
  require lists_adders(entries, need.label, need.adders)

  claim (need.added_by(matched) is not none)
    == is_added_before(entries, matched, entries.size, need.label)
  claim (need.added_by(matched) == at)
    == (is_added_before(entries, matched, at + 1, need.label)
      and not is_added_before(entries, matched, at, need.label))
}

proof fn needs_decide(
  entries: [Entry],
  turn: Size,
  needs: Needs,
  sample: Message,
  matched: [Bool],
  late: LateLabel,
) {
  require needs.are_asked(entries, turn), needs.cover(entries, turn, 0)

  claim needs.find_late(sample, matched, late) == is_late(entries, sample, matched, turn, late)

  prove every need in needs.labels {
    (need.added_by(matched) is not none)
        == is_added_before(entries, matched, entries.size, need.label)
      and (need.added_by(matched) == late.added_by)
        == (is_added_before(entries, matched, late.added_by + 1, need.label)
          and not is_added_before(entries, matched, late.added_by, need.label))
  } by {
    first_adder(entries, matched, need, late.added_by)
  }
}
