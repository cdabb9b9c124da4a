// A shortcut for `Outline.slide`, which is the definition. A track describes a slide up or down by
// a list of positions, without making any of its orders. The last claim here says that they agree.
import ./outline { Direction, Entry, Outline, Placement, is_branch }

part proofs/track

// Where a slide can take the rules in `at..end`. `cuts` are the edges of the neighbors on their
// way, from the top. So the last is `at` if they're going up, and the first is `end` if they're
// going down.
pub data Track { at: Size, end: Size, direction: Direction, cuts: List<Size> }

pub fn Track.new(rules: Outline, at: Size, direction: Direction) -> Track {
  require at < rules.entries.size, direction is :up | :down

  claim result.at == at and result.direction == direction and result.fits(rules.entries)

  end = rules.branch_end(at)
  var cut = if direction is :up { at } else { end }
  var cuts: List<Size> = [cut]
  if direction is :up {
    while rules.neighbor_above(cut) is some(above) {
      invariant cuts.first() == at and cuts.last() == cut and cut <= at
      invariant every each in cuts { cut <= each <= at }
      invariant every next in 1..cuts.size {
        is_branch(rules.entries, cuts[next], cuts[next - 1])
          and rules.entries[cuts[next]].depth == rules.entries[at].depth
      }

      cut = above
      cuts.push(cut)
    }

    cuts.reverse()
  } else {
    while cut < rules.entries.size and rules.entries[cut].depth == rules.entries[at].depth {
      invariant cuts.first() == end and cuts.last() == cut and cut <= rules.entries.size

      cut = rules.branch_end(cut)
      cuts.push(cut)
    }
  }

  Track { at, end, direction, cuts }
}

// Which of the cuts the rules are at after this step of the slide, counting from 0.
pub fn Track.cut_after(self, step: Size) -> Int {
  if @direction is :up { @cuts.size - 2 - step } else { step + 1 }
}

// The cuts are those of each neighbor in turn, until there are no more.
pub spec fn Track.fits(self, entries: [Entry]) -> Bool {
  if not is_branch(entries, @at, @end) or @cuts.size == 0 { return false }
  (first, last, depth) = (@cuts[0], @cuts[@cuts.size - 1], entries[@at].depth)
  (every cut in @cuts { first <= cut <= last <= entries.size })
    and (every next in 1..@cuts.size {
      is_branch(entries, @cuts[next - 1], @cuts[next]) and entries[@cuts[next - 1]].depth == depth
    })
    and match @direction {
      :up => last == @at and (first == 0 or entries[first - 1].depth < depth)
      :down => first == @end and (last == entries.size or entries[last].depth < depth)
      :inward | :outward => false
    }
}

// The order when the rules are at `cut`, of any list that has an item for each rule.
pub spec fn Track.arranged<T: Exact>(self, items: [T], cut: Int) -> [T] {
  if not (@cuts.size > 0
      and @cuts[0] <= cut <= @cuts[@cuts.size - 1] <= items.size
      and @at <= @end <= items.size) {
    return items
  }

  (first, last) = (@cuts[0], @cuts[@cuts.size - 1])
  items[..min(first, @at)]
    + items[first..cut]
    + items[@at..@end]
    + items[cut..last]
    + items[max(last, @end)..]
}

// A track has a cut for each step of the slide, and says what order that step gives.
pub proof fn a_track_follows_the_slide(rules: Outline, track: Track) {
  require track.fits(rules.entries)

  claim rules.slide(track.at, track.direction).size == track.cuts.size - 1
  claim every step, moved in rules.slide(track.at, track.direction) {
    moved.outline.entries == track.arranged(rules.entries, track.cuts[track.cut_after(step)])
  }

  orders = rules.slide(track.at, track.direction)
  start = Placement { outline: rules, at: track.at }
  steps_follow_the_cuts(start, orders, rules.entries, track, track.cuts.size - 1)
  now = if track.cuts.size == 1 { start } else { orders[track.cuts.size - 2] }
  stops_at_the_last_cut(now, rules.entries, track)
}
