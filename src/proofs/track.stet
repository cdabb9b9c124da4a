// The steps of `a_track_follows_the_slide`.
part of track

// `now` is `entries` with the track's rules at this one of its cuts.
spec fn is_at_cut(now: Placement, entries: [Entry], track: Track, index: Int) -> Bool {
  0 <= index < track.cuts.size
    and now.outline.entries == track.arranged(entries, track.cuts[index])
    and now.at < now.outline.entries.size
    and now.at == track.cuts[index] - if track.direction is :up { 0 } else { track.end - track.at }
}

proof fn neighbors_trade_places(rules: Outline, start: Size, middle: Size, end: Size) {
  require is_branch(rules.entries, start, middle), is_branch(rules.entries, middle, end)
  require rules.entries[start].depth == rules.entries[middle].depth

  spec entries = rules.entries
  spec traded = entries[..start] + entries[middle..end] + entries[start..middle] + entries[end..]
  claim rules.moved(middle, :up) is some(up) and up.at == start and up.outline.entries == traded
  claim rules.moved(start, :down) is some(down)
    and down.at == start + (end - middle)
    and down.outline.entries == traded

  prove rules.branch_end(start) == middle
  prove rules.branch_end(middle) == end
  prove rules.neighbor_above(middle) == start
}

proof fn goes_up_a_cut(now: Placement, entries: [Entry], track: Track, index: Int) {
  require track.fits(entries),
    track.direction is :up,
    index > 0,
    is_at_cut(now, entries, track, index)

  claim now.outline.moved(now.at, :up) is some(next) and is_at_cut(next, entries, track, index - 1)

  (start, middle) = (track.cuts[index - 1], track.cuts[index])
  end = middle + (track.end - track.at)
  order = now.outline.entries
  prove order
    == entries[..middle]
      + entries[track.at..track.end]
      + entries[middle..track.at]
      + entries[track.end..]
  neighbors_trade_places(now.outline, start, middle, end)
  prove order[..start] + order[middle..end] + order[start..middle] + order[end..]
    == track.arranged(entries, start)
}

proof fn goes_down_a_cut(now: Placement, entries: [Entry], track: Track, index: Int) {
  require track.fits(entries),
    track.direction is :down,
    index < track.cuts.size - 1,
    is_at_cut(now, entries, track, index)

  claim now.outline.moved(now.at, :down) is some(next)
    and is_at_cut(next, entries, track, index + 1)

  (start, middle, end) = (now.at, track.cuts[index], track.cuts[index + 1])
  order = now.outline.entries
  prove order
    == entries[..track.at]
      + entries[track.end..middle]
      + entries[track.at..track.end]
      + entries[middle..]
  neighbors_trade_places(now.outline, start, middle, end)
}

proof fn stops_at_the_last_cut(now: Placement, entries: [Entry], track: Track) {
  require track.fits(entries)
  require is_at_cut(
    now,
    entries,
    track,
    if track.direction is :up { 0 } else { track.cuts.size - 1 },
  )

  claim now.outline.moved(now.at, track.direction) is none
}

// Which cut the rules are at once they've passed this many neighbors.
spec fn Track.cut_of(self, places: Int) -> Int {
  if @direction is :up { @cuts.size - 1 - places } else { places }
}

proof fn steps_follow_the_cuts(
  start: Placement,
  orders: [Placement],
  entries: [Entry],
  track: Track,
  count: Int,
) {
  require track.fits(entries), 0 <= count < track.cuts.size
  require is_at_cut(start, entries, track, track.cut_of(0))
  require orders.first() == start.outline.moved(start.at, track.direction)
  require every step in 0..orders.size {
    orders[step].at < orders[step].outline.entries.size
      and orders.get(step + 1) == orders[step].outline.moved(orders[step].at, track.direction)
  }

  claim count <= orders.size
  claim every step in 0..count {
    is_at_cut(orders[step], entries, track, track.cut_of(step + 1))
  }

  decreases count

  if count == 0 { return }
  steps_follow_the_cuts(start, orders, entries, track, count - 1)
  now = if count == 1 { start } else { orders[count - 2] }
  if track.direction is :up {
    goes_up_a_cut(now, entries, track, track.cut_of(count - 1))
  } else {
    goes_down_a_cut(now, entries, track, track.cut_of(count - 1))
  }
}
