// The cases of `a_move_keeps_the_nesting`, each stated of depths alone.
part of outline

// `start..end` holds one rule and all that are nested under it.
spec fn is_branch(entries: [Entry], start: Int, end: Int) -> Bool {
  0 <= start < end <= entries.size
    and (every inner in start + 1..end { entries[inner].depth > entries[start].depth })
    and (end == entries.size or entries[end].depth <= entries[start].depth)
}

// `now` has the depths of `before`, with `start..middle` and `middle..end` exchanged, and `levels`
// added to the former.
spec fn is_swap(
  before: [Entry],
  now: [Entry],
  start: Int,
  middle: Int,
  end: Int,
  levels: Int,
) -> Bool {
  0 <= start <= middle <= end <= before.size
    and now.size == before.size
    and (every turn in 0..start { now[turn].depth == before[turn].depth })
    and (every turn in start..start + (end - middle) {
      now[turn].depth == before[turn + (middle - start)].depth
    })
    and (every turn in start + (end - middle)..end {
      now[turn].depth == before[turn - (end - middle)].depth + levels
    })
    and every turn in end..now.size { now[turn].depth == before[turn].depth }
}

proof fn swap_keeps_nesting(
  before: [Entry],
  now: [Entry],
  start: Int,
  middle: Int,
  end: Int,
  outer: Int,
  inner: Int,
) {
  require is_swap(before, now, start, middle, end, 0)
  require is_branch(before, start, middle), is_branch(before, middle, end)
  require before[start].depth == before[middle].depth
  require 0 <= outer < before.size, 0 <= inner < before.size

  spec to = start + (end - middle)
  claim encloses(now, landing(start, middle, to, outer), landing(start, middle, to, inner))
    == encloses(before, outer, inner)
}

proof fn nesting_adds_a_test(
  before: [Entry],
  now: [Entry],
  start: Int,
  end: Int,
  outer: Int,
  inner: Int,
) {
  require is_swap(before, now, start, end, end, 1), is_branch(before, start, end)
  require any above in 0..start { are_neighbors(before, above, start) }
  require 0 <= outer < before.size, 0 <= inner < before.size

  claim encloses(now, outer, inner)
    == (encloses(before, outer, inner)
      or (start <= inner < end and are_neighbors(before, outer, start)))
}

proof fn leaving_drops_a_test(
  before: [Entry],
  now: [Entry],
  start: Int,
  middle: Int,
  end: Int,
  outer: Int,
  inner: Int,
) {
  require is_swap(before, now, start, middle, end, -1), is_branch(before, start, middle)
  require any parent in 0..start {
    is_parent(before, parent, start) and is_branch(before, parent, end)
  }

  require 0 <= outer < before.size, 0 <= inner < before.size

  spec to = start + (end - middle)
  claim encloses(now, landing(start, middle, to, outer), landing(start, middle, to, inner))
    == (encloses(before, outer, inner)
      and not (start <= inner < middle and is_parent(before, outer, start)))
}
