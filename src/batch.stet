// Works out which samples another order would refile, for 64 of them at a time. That's quick enough
// to try every move, which replaying each sample isn't. It's a shortcut for route, and unlike a
// sweep it's only tested to agree.
import bitset { BitSet }
import ./outline { Entry }
import ./route { inbox }
import ./rule { Rule }
import ./sorter { Replay }

// Each set holds positions in the list of messages.
pub type Batch {
  all: BitSet,
  // The samples that pass each rule's own tests of the sender and the subject, by the rule's name.
  passing: Map<Text, BitSet>,
  // The samples that each folder holds now.
  held_by: Map<Text, BitSet>,
}

pub fn Batch.new(now: Replay) -> Batch {
  var held_by = Map<Text, BitSet>()
  for index, taken in now.routes { held_by.get_or_insert(taken.folder, BitSet.new()).add(index) }
  Batch {
    all: BitSet.new().complement(now.messages.size),
    passing: Map.of(
      now.outline.entries,
      entry => (entry.rule.name, passing(entry.rule.value, now)),
    ),
    held_by,
  }
}

fn passing(rule: Rule, now: Replay) -> BitSet {
  var passed = BitSet.new()
  for index, sample in now.messages {
    if route.passes_header(rule, sample.value) { passed.add(index) }
  }

  passed
}

// `entries` is any order of the rules that the batch was made from.
pub fn Batch.refiled(self, entries: [Entry]) -> BitSet {
  // A sample's folder is settled once it's filed or stopped, so no later rule needs to see it.
  var unsettled = copy @all, refiled = BitSet.new(), labeled = Map<Text, BitSet>()

  // What matched each of the rules that the present one is nested under.
  var shared = List<BitSet>()
  for entry in entries {
    rule = entry.rule.value
    shared.truncate(entry.depth)
    var matched = @passing_with(rule, labeled)
    matched.retain_all(unsettled)
    if shared.last() is some(outer) { matched.retain_all(outer) }

    if matched.is_empty() {
      shared.push(matched)
    } else if rule.folder is not none or rule.stops {
      unsettled.remove_all(matched)
      refiled.add_all(@outside(rule.folder else inbox, matched))
      shared.push(BitSet.new())
    } else {
      for label in rule.labels { labeled.get_or_insert(label, BitSet.new()).add_all(matched) }
      shared.push(matched)
    }
  }

  refiled.add_all(@outside(inbox, unsettled))
  refiled
}

// The samples that pass all of a rule's own tests, given the samples that have each label so far.
fn Batch.passing_with(self, rule: Rule, labeled: Map<Text, BitSet>) -> BitSet {
  if rule.tests.any(test => test is :has_label(label) and not labeled.has(label)) {
    return BitSet.new()
  }

  var passed = copy @passing[rule.name]
  for test in rule.tests {
    if test is :has_label(label) { passed.retain_all(labeled[label]) }
  }

  passed
}

// Those of `samples` that aren't in `folder` now.
fn Batch.outside(self, folder: Str, take samples: BitSet) -> BitSet {
  if @held_by.get(folder) is some(held) { samples.remove_all(held) }
  samples
}
