// That a move keeps the nesting, and then the cases of that proof, each stated of depths alone.
part of outline

// No rule gains or loses a shared test, except that the moved rule and those under it gain their
// neighbor's by going inward, or lose their parent's by going outward.
pub proof fn a_move_keeps_the_nesting(
  rules: Outline,
  at: Size,
  direction: Direction,
  outer: Size,
  inner: Size,
) {
  require at < rules.entries.size, outer < rules.entries.size, inner < rules.entries.size

  claim if rules.moved(at, direction) is some(moved) {
    end = rules.branch_end(at)
    is_carried = inner == at or encloses(rules.entries, at, inner)
    encloses(
      moved.outline.entries,
      landing(at, end, moved.at, outer),
      landing(at, end, moved.at, inner),
    )
      == match direction {
        :inward if is_carried and are_neighbors(rules.entries, outer, at) => true
        :outward if is_carried and is_parent(rules.entries, outer, at) => false
        else => encloses(rules.entries, outer, inner)
      }
  }

  moved = rules.moved(at, direction) else return
  before = rules.entries
  now = moved.outline.entries
  stop = rules.branch_end(at)
  size = stop - at
  prove (inner == at or encloses(before, at, inner)) == (at <= inner < stop)
  prove now.size == before.size
  prove every turn in 0..now.size {
    landing(at, stop, moved.at, landing(moved.at, moved.at + size, at, turn)) == turn
  }

  match direction {
    :up => swap_keeps_nesting(before, now, moved.at, at, stop, outer, inner)
    :down => swap_keeps_nesting(before, now, at, stop, moved.at + size, outer, inner)
    :inward => nesting_adds_a_test(before, now, at, stop, outer, inner)
    :outward => leaving_drops_a_test(before, now, at, stop, moved.at + size, outer, inner)
  }
}

// `now` has the depths of `before`, with `start..middle` and `middle..end` exchanged, and `levels`
// added to the former.
spec fn is_swap(
  before: [Entry],
  now: [Entry],
  start: Int,
  middle: Int,
  end: Int,
  levels: Int,
) -> Bool {
  0 <= start <= middle <= end <= before.size
    and now.size == before.size
    and (every turn in 0..start { now[turn].depth == before[turn].depth })
    and (every turn in start..start + (end - middle) {
      now[turn].depth == before[turn + (middle - start)].depth
    })
    and (every turn in start + (end - middle)..end {
      now[turn].depth == before[turn - (end - middle)].depth + levels
    })
    and every turn in end..now.size { now[turn].depth == before[turn].depth }
}

proof fn swap_keeps_nesting(
  before: [Entry],
  now: [Entry],
  start: Int,
  middle: Int,
  end: Int,
  outer: Int,
  inner: Int,
) {
  require is_swap(before, now, start, middle, end, 0)
  require is_branch(before, start, middle), is_branch(before, middle, end)
  require before[start].depth == before[middle].depth
  require 0 <= outer < before.size, 0 <= inner < before.size

  spec to = start + (end - middle)
  claim encloses(now, landing(start, middle, to, outer), landing(start, middle, to, inner))
    == encloses(before, outer, inner)
}

proof fn nesting_adds_a_test(
  before: [Entry],
  now: [Entry],
  start: Int,
  end: Int,
  outer: Int,
  inner: Int,
) {
  require is_swap(before, now, start, end, end, 1), is_branch(before, start, end)
  require any above in 0..start { are_neighbors(before, above, start) }
  require 0 <= outer < before.size, 0 <= inner < before.size

  claim encloses(now, outer, inner)
    == (encloses(before, outer, inner)
      or (start <= inner < end and are_neighbors(before, outer, start)))
}

proof fn leaving_drops_a_test(
  before: [Entry],
  now: [Entry],
  start: Int,
  middle: Int,
  end: Int,
  outer: Int,
  inner: Int,
) {
  require is_swap(before, now, start, middle, end, -1), is_branch(before, start, middle)
  require any parent in 0..start {
    is_parent(before, parent, start) and is_branch(before, parent, end)
  }

  require 0 <= outer < before.size, 0 <= inner < before.size

  spec to = start + (end - middle)
  claim encloses(now, landing(start, middle, to, outer), landing(start, middle, to, inner))
    == (encloses(before, outer, inner)
      and not (start <= inner < middle and is_parent(before, outer, start)))
}
