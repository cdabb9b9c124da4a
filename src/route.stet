// Replays one message through the rules. This defines what an order does, and it's what the screen
// shows. sweep and batch are shortcuts for the search for a fix, and sweep.stet compares the three.
import ./message { Message }
import ./outline { Entry, encloses }
import ./rule { Rule, Test }

// Where a message stays if no rule files it.
pub const inbox = "Inbox"

// Rules are known by their positions in the outline.
pub data Route {
  // Whether each rule matched. After a stop, this says whether it would have if nothing had stopped
  // the message, which shows whom the stop intercepted.
  matched: List<Bool>,
  stopped_by: Size?,
  filed_by: Size?,
  folder: Text,
}

pub spec fn is_added_before(entries: [Entry], matched: [Bool], turn: Int, label: Text) -> Bool {
  any earlier in 0..turn {
    earlier < entries.size
      and earlier < matched.size
      and matched[earlier]
      and entries[earlier].rule.labels.has(label)
  }
}

// Says whether the rule at `turn` matches, from what happened at earlier turns alone.
pub spec fn should_match(entries: [Entry], sample: Message, matched: [Bool], turn: Int) -> Bool {
  0 <= turn < entries.size
    and turn <= matched.size
    and (every outer in 0..turn {
      if encloses(entries, outer, turn) { matched[outer] }
    })
    and every test in entries[turn].rule.tests {
      match test {
        :sender_contains(text) => sample.sender_key.contains(text)
        :sender_is(address) => sample.address_keys.has(address)
        :subject_contains(text) => sample.subject_key.contains(text)
        :subject_is(text) => sample.subject_key == text
        :has_label(label) => is_added_before(entries, matched, turn, label)
      }
    }
}

pub fn replay(entries: [Entry], sample: Message) -> Route {
  // A rule matches exactly when the rules that it's nested under did and its own tests pass, given
  // only the labels that were added before its turn.
  claim result.matched.size == entries.size
  claim every turn in 0..entries.size {
    result.matched[turn] == should_match(entries, sample, result.matched, turn)
  }

  // The first rule that matches and says `stop` stops the message.
  claim if result.stopped_by is some(stop) {
    stop < entries.size and result.matched[stop] and entries[stop].rule.stops
  }

  claim every turn in 0..entries.size {
    if result.matched[turn] and entries[turn].rule.stops {
      result.stopped_by is some(stop) and stop <= turn
    }
  }

  // The first rule that matches and says `file` chooses the folder, unless it comes after the stop.
  claim match result.filed_by {
    none => result.folder == "Inbox"
    some(filer) => filer < entries.size
      and result.matched[filer]
      and entries[filer].rule.folder == result.folder
      and if result.stopped_by is some(stop) { filer <= stop }
  }

  claim every turn in 0..entries.size {
    if result.matched[turn] and entries[turn].rule.folder is not none {
      (result.filed_by is some(filer) and filer <= turn)
        or (result.stopped_by is some(stop) and stop < turn)
    }
  }

  matched = find_matches(entries, sample)
  var stopped_by: Size? = none, filed_by: Size? = none, folder: Text = inbox
  for turn, entry in entries {
    if not matched[turn] { continue }
    if filed_by is none and entry.rule.folder is some(chosen) {
      filed_by = turn
      folder = chosen
    }

    if entry.rule.stops {
      stopped_by = turn
      break
    }
  }

  Route { matched, stopped_by, filed_by, folder }
}

fn find_matches(entries: [Entry], sample: Message) -> List<Bool> {
  claim result.size == entries.size
  claim every turn in 0..entries.size {
    result[turn] == should_match(entries, sample, result, turn)
  }

  var matched = List<Bool>(), labels = Set<Text>()

  // The last rule whose test failed, for as long as the rules that follow are nested under it.
  var failed: Size? = none
  for turn, entry in entries {
    invariant matched.size == turn
    invariant every label: Text {
      labels.has(label) == is_added_before(entries, matched, turn, label)
    }

    invariant every done in 0..turn {
      matched[done] == should_match(entries, sample, matched, done)
    }

    invariant if failed is some(outer) {
      outer < turn
        and not matched[outer]
        and (outer == turn - 1 or encloses(entries, outer, turn - 1))
    }

    invariant every outer in 0..turn {
      if not matched[outer] and (outer == turn - 1 or encloses(entries, outer, turn - 1)) {
        failed is some(first) and first <= outer
      }
    }

    if failed is some(outer) and entry.depth > entries[outer].depth {
      matched.push(false)
    } else if entry.rule.tests.all(test => passes(test, sample, labels)) {
      matched.push(true)
      labels.extend(entry.rule.labels)
      failed = none
    } else {
      matched.push(false)
      failed = turn
    }
  }

  matched
}

// Whether the sample passes the rule's own tests of the sender and the subject.
pub fn passes_header(rule: Rule, sample: Message) -> Bool {
  rule.tests.all(test => test is :has_label(_) or passes(test, sample, Set()))
}

pub fn passes(test: Test, sample: Message, labels: Set<Text>) -> Bool {
  match test {
    :sender_contains(text) => sample.sender_key.contains(text)
    :sender_is(address) => sample.address_keys.has(address)
    :subject_contains(text) => sample.subject_key.contains(text)
    :subject_is(text) => sample.subject_key == text
    :has_label(label) => labels.has(label)
  }
}
