// The rules in the order of their turns, each with its depth. A rule is nested under the nearest
// one above it that's less deep.
//
// `moved` defines one move, and `slide` a run of them. track.stet has a shortcut for a slide, and
// proofs/outline.stet proves that a move leaves the other rules' nesting as it was.
import ./rule { Rule }

part proofs/outline

pub data Entry { rule: Frozen<Rule>, depth: Size }

pub type Outline { pub readonly entries: List<Entry> = [] }
  claim skips_no_level(@entries)

pub spec fn skips_no_level(entries: [Entry]) -> Bool {
  every at in 0..entries.size {
    entries[at].depth <= if at == 0 { 0 } else { entries[at - 1].depth + 1 }
  }
}

// The rule at `inner` is nested under the one at `outer`, directly or not.
pub spec fn encloses(entries: [Entry], outer: Int, inner: Int) -> Bool {
  0 <= outer < inner < entries.size
    and every between in outer + 1..inner + 1 { entries[between].depth > entries[outer].depth }
}

pub spec fn is_parent(entries: [Entry], outer: Int, inner: Int) -> Bool {
  encloses(entries, outer, inner) and entries[inner].depth == entries[outer].depth + 1
}

// The rule at `lower` is the next one after `upper` that's directly under the same shared test.
pub spec fn are_neighbors(entries: [Entry], upper: Int, lower: Int) -> Bool {
  0 <= upper < lower < entries.size
    and entries[lower].depth == entries[upper].depth
    and every between in upper + 1..lower { entries[between].depth > entries[upper].depth }
}

// `start..end` holds one rule and all that are nested under it.
pub spec fn is_branch(entries: [Entry], start: Int, end: Int) -> Bool {
  0 <= start < end <= entries.size
    and (every inner in start + 1..end { entries[inner].depth > entries[start].depth })
    and (end == entries.size or entries[end].depth <= entries[start].depth)
}

pub fn Outline.new() -> Outline { Outline {} }

// Adds a rule at the end.
pub fn Outline.add(edit self, take rule: Rule, depth: Size) {
  require depth <= if @entries.last() is some(above) { above.depth + 1 } else { 0 }

  @entries.push(Entry { rule: Frozen.of(rule), depth })
}

// `up` and `down` pass one neighbor under the same shared test. `inward` nests a rule under the
// neighbor above it, and `outward` puts it just after the rule that it was nested under.
pub type Direction = up | down | inward | outward

// An order on either side of a move, and the position that the moving rule has in it.
pub data Placement { outline: Outline, at: Size }

pub spec fn rules_in(entries: [Entry]) -> [Frozen<Rule>] { entries.map(entry => entry.rule) }

// Where the rule at `turn` ends up if those in `start..end` are lifted out and put back at `to`.
pub spec fn landing(start: Int, end: Int, to: Int, turn: Int) -> Int {
  if start <= turn < end { return to + (turn - start) }
  among_others = if turn < start { turn } else { turn - (end - start) }
  if among_others < to { among_others } else { among_others + (end - start) }
}

// Moves the rule at `at`, with those nested under it. Returns none if it has nowhere to go.
pub fn Outline.moved(self, at: Size, direction: Direction) -> Placement? {
  require at < @entries.size

  // No rule is lost, repeated or changed.
  claim if result is some(moved) {
    is_permutation(rules_in(moved.outline.entries), rules_in(@entries))
      and moved.at < moved.outline.entries.size
      and moved.outline.entries[moved.at].rule == @entries[at].rule
  }

  // A move is refused only if there's no neighbor to pass or to go under, or no test to leave.
  claim (result is not none) == match direction {
    :up | :inward => any above in 0..at { are_neighbors(@entries, above, at) }
    :down => any below in 0..@entries.size { are_neighbors(@entries, at, below) }
    :outward => @entries[at].depth > 0
  }

  // The rule goes exactly one step.
  claim if result is some(moved) {
    match direction {
      :up => are_neighbors(@entries, moved.at, at)
      :down => are_neighbors(moved.outline.entries, at, moved.at)
      :inward => moved.at == at and moved.outline.entries[at].depth == @entries[at].depth + 1
      :outward => every outer in 0..at {
        if is_parent(@entries, outer, at) { are_neighbors(moved.outline.entries, outer, moved.at) }
      }
    }
  }

  // The rules that are nested under it go along, and all the others keep their order and depth.
  claim if result is some(moved) {
    every turn in 0..@entries.size {
      now = landing(at, @branch_end(at), moved.at, turn)
      levels = match direction {
        :inward => 1
        :outward => -1
        :up | :down => 0
      }

      0 <= now < moved.outline.entries.size
        and moved.outline.entries[now].rule == @entries[turn].rule
        and moved.outline.entries[now].depth
          == @entries[turn].depth + if at <= turn < @branch_end(at) { levels } else { 0 }
    }
  }

  depth = @entries[at].depth
  end = @branch_end(at)
  match direction {
    :up => {
      above = try @neighbor_above(at)
      Placement { outline: Outline { entries: swapped(@entries, above, at, end) }, at: above }
    }
    :down => {
      if end == @entries.size or @entries[end].depth < depth { return none }
      below_end = @branch_end(end)
      entries = swapped(@entries, at, end, below_end)
      Placement { outline: Outline { entries }, at: at + (below_end - end) }
    }
    :inward => {
      _ = try @neighbor_above(at)
      Placement { outline: Outline { entries: shifted(@entries, at, end, 1) }, at }
    }
    :outward => {
      parent_end = @branch_end(try @parent(at))
      entries = swapped(shifted(@entries, at, end, -1), at, end, parent_end)
      Placement { outline: Outline { entries }, at: at + (parent_end - end) }
    }
  }
}

// The order after each repeat of a move, until the rule has nowhere to go. This is the definition
// of a slide, which claims use. It copies the rules at every step, so a search uses a Track.
pub fn Outline.slide(self, at: Size, direction: Direction) -> List<Placement> {
  require at < @entries.size

  // Each order is one move on from the one before, and there's no move on from the last.
  claim result.first() == @moved(at, direction)
  claim every step in 0..result.size {
    result[step].at < result[step].outline.entries.size
      and result.get(step + 1) == result[step].outline.moved(result[step].at, direction)
  }

  claim every moved in result {
    is_permutation(rules_in(moved.outline.entries), rules_in(@entries))
  }

  var orders = List<Placement>(), next = @moved(at, direction)
  while next is some(moved) {
    invariant (orders.first() else next) == @moved(at, direction)
    invariant every step in 0..orders.size {
      orders[step].at < orders[step].outline.entries.size
        and (orders.get(step + 1) else next)
          == orders[step].outline.moved(orders[step].at, direction)
    }

    invariant if next is some(ahead) {
      ahead.at < ahead.outline.entries.size
        and is_permutation(rules_in(ahead.outline.entries), rules_in(@entries))
    }

    orders.push(moved)
    next = moved.outline.moved(moved.at, direction)
  }

  orders
}

// The rule that the one at `at` has just passed, by going up or down.
pub fn Outline.last_passed(self, at: Size, direction: Direction) -> Size {
  require at < @entries.size

  if direction is :up { @branch_end(at) } else { @neighbor_above(at) else panic("it went down") }
}

// The rule that the one at `at` is directly nested under.
pub fn Outline.parent(self, at: Size) -> Size? {
  require at < @entries.size

  claim match result {
    some(outer) => is_parent(@entries, outer, at)
    none => @entries[at].depth == 0
  }

  @entries[..at].find_last_where(entry => entry.depth < @entries[at].depth)
}

// The rule just above the one at `at`, among those that are directly under the same shared test.
pub fn Outline.neighbor_above(self, at: Size) -> Size? {
  require at < @entries.size

  above = try @entries[..at].find_last_where(entry => entry.depth <= @entries[at].depth)
  if @entries[above].depth == @entries[at].depth { above } else { none }
}

// The position just after the rule at `at` and all that are nested under it.
pub fn Outline.branch_end(self, at: Size) -> Size {
  require at < @entries.size

  claim at < result <= @entries.size
  claim every inner in at + 1..result { @entries[inner].depth > @entries[at].depth }
  claim result == @entries.size or @entries[result].depth <= @entries[at].depth

  var end = at + 1
  while end < @entries.size and @entries[end].depth > @entries[at].depth { end += 1 }
  end
}

// Exchanges `entries[start..middle]` with `entries[middle..end]`.
fn swapped(entries: [Entry], start: Size, middle: Size, end: Size) -> List<Entry> {
  require start <= middle <= end <= entries.size

  claim is_permutation(rules_in(result), rules_in(entries))

  entries[..start] + entries[middle..end] + entries[start..middle] + entries[end..]
}

// Adds `levels` to the depth of each of `entries[start..end]`.
fn shifted(entries: [Entry], start: Size, end: Size, levels: Int) -> List<Entry> {
  claim rules_in(result) == rules_in(entries)

  List.filled_by(entries.size, at => {
    entry = entries[at]
    if start <= at < end { Entry { ..entry, depth: entry.depth + levels } } else { entry }
  })
}
