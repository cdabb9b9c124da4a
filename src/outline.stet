// The rules in the order of their turns, each with its depth. A rule is nested under the nearest
// one above it that's less deep.
import ./rule { Rule }

pub data Entry { rule: Frozen<Rule>, depth: Size }

pub type Outline { pub readonly entries: List<Entry> = [] }
  claim skips_no_level(@entries)

pub spec fn skips_no_level(entries: [Entry]) -> Bool {
  every at in 0..entries.size {
    entries[at].depth <= if at == 0 { 0 } else { entries[at - 1].depth + 1 }
  }
}

pub fn Outline.new() -> Outline { Outline {} }

// Adds a rule at the end.
pub fn Outline.add(edit self, take rule: Rule, depth: Size) {
  require depth <= if @entries.last() is some(above) { above.depth + 1 } else { 0 }

  @entries.push(Entry { rule: Frozen.of(rule), depth })
}

// `up` and `down` pass one neighbor under the same shared test. `inward` nests a rule under the
// neighbor above it, and `outward` puts it just after the rule that it was nested under.
pub type Direction = up | down | inward | outward

// A new order, and the position that the moved rule has in it.
pub data Moved { outline: Outline, at: Size }

pub spec fn rules_in(entries: [Entry]) -> [Frozen<Rule>] { entries.map(entry => entry.rule) }

// Moves the rule at `at`, with those nested under it. Returns none if it has nowhere to go.
pub fn Outline.moved(self, at: Size, direction: Direction) -> Moved? {
  require at < @entries.size

  // No rule is lost, repeated or changed.
  claim if result is some(moved) {
    is_permutation(rules_in(moved.outline.entries), rules_in(@entries))
      and moved.at < moved.outline.entries.size
      and moved.outline.entries[moved.at].rule == @entries[at].rule
  }

  depth = @entries[at].depth
  end = @branch_end(at)
  match direction {
    :up => {
      above = try @neighbor_above(at)
      Moved { outline: Outline { entries: swapped(@entries, above, at, end) }, at: above }
    }
    :down => {
      if end == @entries.size or @entries[end].depth < depth { return none }
      below_end = @branch_end(end)
      entries = swapped(@entries, at, end, below_end)
      Moved { outline: Outline { entries }, at: at + (below_end - end) }
    }
    :inward => {
      _ = try @neighbor_above(at)
      Moved { outline: Outline { entries: shifted(@entries, at, end, 1) }, at }
    }
    :outward => {
      parent_end = @branch_end(try @parent(at))
      entries = swapped(shifted(@entries, at, end, -1), at, end, parent_end)
      Moved { outline: Outline { entries }, at: at + (parent_end - end) }
    }
  }
}

// The rule that the one at `at` is directly nested under.
pub fn Outline.parent(self, at: Size) -> Size? {
  require at < @entries.size

  @entries[..at].find_last_where(entry => entry.depth < @entries[at].depth)
}

fn Outline.neighbor_above(self, at: Size) -> Size? {
  require at < @entries.size

  above = try @entries[..at].find_last_where(entry => entry.depth <= @entries[at].depth)
  if @entries[above].depth == @entries[at].depth { above } else { none }
}

// The position just after the rule at `at` and all that are nested under it.
fn Outline.branch_end(self, at: Size) -> Size {
  require at < @entries.size

  claim at < result <= @entries.size
  claim every inner in at + 1..result { @entries[inner].depth > @entries[at].depth }
  claim result == @entries.size or @entries[result].depth <= @entries[at].depth

  var end = at + 1
  while end < @entries.size and @entries[end].depth > @entries[at].depth { end += 1 }
  end
}

// Exchanges `entries[start..middle]` with `entries[middle..end]`.
fn swapped(entries: [Entry], start: Size, middle: Size, end: Size) -> List<Entry> {
  require start <= middle <= end <= entries.size

  claim is_permutation(rules_in(result), rules_in(entries))

  entries[..start] + entries[middle..end] + entries[start..middle] + entries[end..]
}

// Adds `levels` to the depth of each of `entries[start..end]`.
fn shifted(entries: [Entry], start: Size, end: Size, levels: Int) -> List<Entry> {
  claim rules_in(result) == rules_in(entries)

  List.filled_by(entries.size, at => {
    entry = entries[at]
    if start <= at < end { Entry { ..entry, depth: entry.depth + levels } } else { entry }
  })
}
