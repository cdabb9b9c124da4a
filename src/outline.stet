// The rules in the order of their turns, each with its depth. A rule is nested under the nearest
// one above it that's less deep.
import ./rule { Rule }

pub data Entry { rule: Frozen<Rule>, depth: Size }

pub type Outline { pub readonly entries: List<Entry> = [] }
  claim skips_no_level(@entries)

pub spec fn skips_no_level(entries: [Entry]) -> Bool {
  every at in 0..entries.size {
    entries[at].depth <= if at == 0 { 0 } else { entries[at - 1].depth + 1 }
  }
}

pub fn Outline.new() -> Outline { Outline {} }

// Adds a rule at the end.
pub fn Outline.add(edit self, take rule: Rule, depth: Size) {
  require depth <= if @entries.last() is some(above) { above.depth + 1 } else { 0 }

  @entries.push(Entry { rule: Frozen.of(rule), depth })
}
