// The rules in the order of their turns, each with its depth. A rule is nested under the nearest
// one above it that's less deep.
import ./rule { Rule }

part proofs/outline

pub data Entry { rule: Frozen<Rule>, depth: Size }

pub type Outline { pub readonly entries: List<Entry> = [] }
  claim skips_no_level(@entries)

pub spec fn skips_no_level(entries: [Entry]) -> Bool {
  every at in 0..entries.size {
    entries[at].depth <= if at == 0 { 0 } else { entries[at - 1].depth + 1 }
  }
}

// The rule at `inner` is nested under the one at `outer`, directly or not.
pub spec fn encloses(entries: [Entry], outer: Int, inner: Int) -> Bool {
  0 <= outer < inner < entries.size
    and every between in outer + 1..inner + 1 { entries[between].depth > entries[outer].depth }
}

pub spec fn is_parent(entries: [Entry], outer: Int, inner: Int) -> Bool {
  encloses(entries, outer, inner) and entries[inner].depth == entries[outer].depth + 1
}

// The rule at `lower` is the next one after `upper` that's directly under the same shared test.
pub spec fn are_neighbors(entries: [Entry], upper: Int, lower: Int) -> Bool {
  0 <= upper < lower < entries.size
    and entries[lower].depth == entries[upper].depth
    and every between in upper + 1..lower { entries[between].depth > entries[upper].depth }
}

pub fn Outline.new() -> Outline { Outline {} }

// Adds a rule at the end.
pub fn Outline.add(edit self, take rule: Rule, depth: Size) {
  require depth <= if @entries.last() is some(above) { above.depth + 1 } else { 0 }

  @entries.push(Entry { rule: Frozen.of(rule), depth })
}

// `up` and `down` pass one neighbor under the same shared test. `inward` nests a rule under the
// neighbor above it, and `outward` puts it just after the rule that it was nested under.
pub type Direction = up | down | inward | outward

// A new order, and the position that the moved rule has in it.
pub data Moved { outline: Outline, at: Size }

pub spec fn rules_in(entries: [Entry]) -> [Frozen<Rule>] { entries.map(entry => entry.rule) }

// Where the rule at `turn` ends up if those in `start..end` are lifted out and put back at `to`.
pub spec fn landing(start: Int, end: Int, to: Int, turn: Int) -> Int {
  if start <= turn < end { return to + (turn - start) }
  among_others = if turn < start { turn } else { turn - (end - start) }
  if among_others < to { among_others } else { among_others + (end - start) }
}

// Moves the rule at `at`, with those nested under it. Returns none if it has nowhere to go.
pub fn Outline.moved(self, at: Size, direction: Direction) -> Moved? {
  require at < @entries.size

  // No rule is lost, repeated or changed.
  claim if result is some(moved) {
    is_permutation(rules_in(moved.outline.entries), rules_in(@entries))
      and moved.at < moved.outline.entries.size
      and moved.outline.entries[moved.at].rule == @entries[at].rule
  }

  // A move is refused only if there's no neighbor to pass or to go under, or no test to leave.
  claim (result is not none) == match direction {
    :up | :inward => any above in 0..at { are_neighbors(@entries, above, at) }
    :down => any below in 0..@entries.size { are_neighbors(@entries, at, below) }
    :outward => @entries[at].depth > 0
  }

  // The rule goes exactly one step.
  claim if result is some(moved) {
    match direction {
      :up => are_neighbors(@entries, moved.at, at)
      :down => are_neighbors(moved.outline.entries, at, moved.at)
      :inward => moved.at == at and moved.outline.entries[at].depth == @entries[at].depth + 1
      :outward => every outer in 0..at {
        if is_parent(@entries, outer, at) { are_neighbors(moved.outline.entries, outer, moved.at) }
      }
    }
  }

  // The rules that are nested under it go along, and all the others keep their order and depth.
  claim if result is some(moved) {
    every turn in 0..@entries.size {
      now = landing(at, @branch_end(at), moved.at, turn)
      levels = match direction {
        :inward => 1
        :outward => -1
        :up | :down => 0
      }

      0 <= now < moved.outline.entries.size
        and moved.outline.entries[now].rule == @entries[turn].rule
        and moved.outline.entries[now].depth
          == @entries[turn].depth + if at <= turn < @branch_end(at) { levels } else { 0 }
    }
  }

  depth = @entries[at].depth
  end = @branch_end(at)
  match direction {
    :up => {
      above = try @neighbor_above(at)
      Moved { outline: Outline { entries: swapped(@entries, above, at, end) }, at: above }
    }
    :down => {
      if end == @entries.size or @entries[end].depth < depth { return none }
      below_end = @branch_end(end)
      entries = swapped(@entries, at, end, below_end)
      Moved { outline: Outline { entries }, at: at + (below_end - end) }
    }
    :inward => {
      _ = try @neighbor_above(at)
      Moved { outline: Outline { entries: shifted(@entries, at, end, 1) }, at }
    }
    :outward => {
      parent_end = @branch_end(try @parent(at))
      entries = swapped(shifted(@entries, at, end, -1), at, end, parent_end)
      Moved { outline: Outline { entries }, at: at + (parent_end - end) }
    }
  }
}

// The order after each repeat of a move, until the rule has nowhere to go.
pub fn Outline.slide(self, at: Size, direction: Direction) -> List<Moved> {
  require at < @entries.size

  // Each order is one move on from the one before, and there's no move on from the last.
  claim result.first() == @moved(at, direction)
  claim every step in 0..result.size {
    result[step].at < result[step].outline.entries.size
      and result.get(step + 1) == result[step].outline.moved(result[step].at, direction)
  }

  claim every moved in result {
    is_permutation(rules_in(moved.outline.entries), rules_in(@entries))
  }

  var orders = List<Moved>(), next = @moved(at, direction)
  while next is some(moved) {
    invariant (orders.first() else next) == @moved(at, direction)
    invariant every step in 0..orders.size {
      orders[step].at < orders[step].outline.entries.size
        and (orders.get(step + 1) else next)
          == orders[step].outline.moved(orders[step].at, direction)
    }

    invariant if next is some(ahead) {
      ahead.at < ahead.outline.entries.size
        and is_permutation(rules_in(ahead.outline.entries), rules_in(@entries))
    }

    orders.push(moved)
    next = moved.outline.moved(moved.at, direction)
  }

  orders
}

// Where a slide can take the rules in `at..end`. `cuts` are the edges of the neighbors on their
// way, from the top. So the last is `at` if they're going up, and the first is `end` if they're
// going down.
pub data Track { at: Size, end: Size, direction: Direction, cuts: List<Size> }

// `start..end` holds one rule and all that are nested under it.
pub spec fn is_branch(entries: [Entry], start: Int, end: Int) -> Bool {
  0 <= start < end <= entries.size
    and (every inner in start + 1..end { entries[inner].depth > entries[start].depth })
    and (end == entries.size or entries[end].depth <= entries[start].depth)
}

// The cuts are those of each neighbor in turn, until there are no more.
pub spec fn Track.fits(self, entries: [Entry]) -> Bool {
  if not is_branch(entries, @at, @end) or @cuts.size == 0 { return false }
  (first, last, depth) = (@cuts[0], @cuts[@cuts.size - 1], entries[@at].depth)
  (every cut in @cuts { first <= cut <= last <= entries.size })
    and (every next in 1..@cuts.size {
      is_branch(entries, @cuts[next - 1], @cuts[next]) and entries[@cuts[next - 1]].depth == depth
    })
    and match @direction {
      :up => last == @at and (first == 0 or entries[first - 1].depth < depth)
      :down => first == @end and (last == entries.size or entries[last].depth < depth)
      :inward | :outward => false
    }
}

// The order when the rules are at `cut`, of any list that has an item for each rule.
pub spec fn Track.arranged<T: Exact>(self, items: [T], cut: Int) -> [T] {
  if not (@cuts.size > 0
      and @cuts[0] <= cut <= @cuts[@cuts.size - 1] <= items.size
      and @at <= @end <= items.size) {
    return items
  }

  (first, last) = (@cuts[0], @cuts[@cuts.size - 1])
  items[..min(first, @at)]
    + items[first..cut]
    + items[@at..@end]
    + items[cut..last]
    + items[max(last, @end)..]
}

// Which of the cuts the rules are at after this step of the slide, counting from 0.
pub fn Track.cut_after(self, step: Size) -> Int {
  if @direction is :up { @cuts.size - 2 - step } else { step + 1 }
}

// Describes a slide up or down, without making any of its orders.
pub fn Outline.track(self, at: Size, direction: Direction) -> Track {
  require at < @entries.size, direction is :up | :down

  claim result.at == at and result.direction == direction and result.fits(@entries)

  end = @branch_end(at)
  var cut = if direction is :up { at } else { end }
  var cuts: List<Size> = [cut]
  if direction is :up {
    while @neighbor_above(cut) is some(above) {
      invariant cuts.first() == at and cuts.last() == cut and cut <= at
      invariant every each in cuts { cut <= each <= at }
      invariant every next in 1..cuts.size {
        is_branch(@entries, cuts[next], cuts[next - 1])
          and @entries[cuts[next]].depth == @entries[at].depth
      }

      cut = above
      cuts.push(cut)
    }

    cuts.reverse()
  } else {
    while cut < @entries.size and @entries[cut].depth == @entries[at].depth {
      invariant cuts.first() == end and cuts.last() == cut and cut <= @entries.size

      cut = @branch_end(cut)
      cuts.push(cut)
    }
  }

  Track { at, end, direction, cuts }
}

// A track has a cut for each step of the slide, and says what order that step gives.
pub proof fn a_track_follows_the_slide(rules: Outline, track: Track) {
  require track.fits(rules.entries)

  claim rules.slide(track.at, track.direction).size == track.cuts.size - 1
  claim every step, moved in rules.slide(track.at, track.direction) {
    moved.outline.entries == track.arranged(rules.entries, track.cuts[track.cut_after(step)])
  }

  orders = rules.slide(track.at, track.direction)
  start = Moved { outline: rules, at: track.at }
  steps_follow_the_cuts(start, orders, rules.entries, track, track.cuts.size - 1)
  now = if track.cuts.size == 1 { start } else { orders[track.cuts.size - 2] }
  stops_at_the_last_cut(now, rules.entries, track)
}

// The rule that the one at `at` has just passed, by going up or down.
pub fn Outline.last_passed(self, at: Size, direction: Direction) -> Size {
  require at < @entries.size

  if direction is :up { @branch_end(at) } else { @neighbor_above(at) else panic("it went down") }
}

// No rule gains or loses a shared test, except that the moved rule and those under it gain their
// neighbor's by going inward, or lose their parent's by going outward.
pub proof fn a_move_keeps_the_nesting(
  rules: Outline,
  at: Size,
  direction: Direction,
  outer: Size,
  inner: Size,
) {
  require at < rules.entries.size, outer < rules.entries.size, inner < rules.entries.size

  claim if rules.moved(at, direction) is some(moved) {
    end = rules.branch_end(at)
    is_carried = inner == at or encloses(rules.entries, at, inner)
    encloses(
      moved.outline.entries,
      landing(at, end, moved.at, outer),
      landing(at, end, moved.at, inner),
    )
      == match direction {
        :inward if is_carried and are_neighbors(rules.entries, outer, at) => true
        :outward if is_carried and is_parent(rules.entries, outer, at) => false
        else => encloses(rules.entries, outer, inner)
      }
  }

  moved = rules.moved(at, direction) else return
  before = rules.entries
  now = moved.outline.entries
  stop = rules.branch_end(at)
  size = stop - at
  prove (inner == at or encloses(before, at, inner)) == (at <= inner < stop)
  prove now.size == before.size
  prove every turn in 0..now.size {
    landing(at, stop, moved.at, landing(moved.at, moved.at + size, at, turn)) == turn
  }

  match direction {
    :up => swap_keeps_nesting(before, now, moved.at, at, stop, outer, inner)
    :down => swap_keeps_nesting(before, now, at, stop, moved.at + size, outer, inner)
    :inward => nesting_adds_a_test(before, now, at, stop, outer, inner)
    :outward => leaving_drops_a_test(before, now, at, stop, moved.at + size, outer, inner)
  }
}

// The rule that the one at `at` is directly nested under.
pub fn Outline.parent(self, at: Size) -> Size? {
  require at < @entries.size

  claim match result {
    some(outer) => is_parent(@entries, outer, at)
    none => @entries[at].depth == 0
  }

  @entries[..at].find_last_where(entry => entry.depth < @entries[at].depth)
}

fn Outline.neighbor_above(self, at: Size) -> Size? {
  require at < @entries.size

  above = try @entries[..at].find_last_where(entry => entry.depth <= @entries[at].depth)
  if @entries[above].depth == @entries[at].depth { above } else { none }
}

// The position just after the rule at `at` and all that are nested under it.
fn Outline.branch_end(self, at: Size) -> Size {
  require at < @entries.size

  claim at < result <= @entries.size
  claim every inner in at + 1..result { @entries[inner].depth > @entries[at].depth }
  claim result == @entries.size or @entries[result].depth <= @entries[at].depth

  var end = at + 1
  while end < @entries.size and @entries[end].depth > @entries[at].depth { end += 1 }
  end
}

// Exchanges `entries[start..middle]` with `entries[middle..end]`.
fn swapped(entries: [Entry], start: Size, middle: Size, end: Size) -> List<Entry> {
  require start <= middle <= end <= entries.size

  claim is_permutation(rules_in(result), rules_in(entries))

  entries[..start] + entries[middle..end] + entries[start..middle] + entries[end..]
}

// Adds `levels` to the depth of each of `entries[start..end]`.
fn shifted(entries: [Entry], start: Size, end: Size, levels: Int) -> List<Entry> {
  claim rules_in(result) == rules_in(entries)

  List.filled_by(entries.size, at => {
    entry = entries[at]
    if start <= at < end { Entry { ..entry, depth: entry.depth + levels } } else { entry }
  })
}
