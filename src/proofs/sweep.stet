// What a run of turns does, why it can be taken in parts, and why it agrees with a replay.
part of sweep

spec fn is_match(now: Progress, turn: Turn) -> Bool {
  now.verdict is none
    and turn.depth <= now.open_depth
    and turn.passes
    and every label in turn.needs { label < now.labels.size and now.labels[label] }
}

spec fn after_turn(now: Progress, turn: Turn) -> Progress {
  if now.verdict is not none { return now }
  if not is_match(now, turn) { return leveled(now, turn.depth) }
  labels = range_list(0, now.labels.size).map(label => now.labels[label] or turn.adds.has(label))
  Progress { labels, open_depth: turn.depth + 1, verdict: turn.verdict }
}

spec fn after_turns(now: Progress, turns: [Turn]) -> Progress {
  last = turns.last() else return now
  after_turn(after_turns(now, turns[..turns.size - 1]), last)
}

spec fn leveled(now: Progress, depth: Size) -> Progress {
  Progress { ..now, open_depth: min(now.open_depth, depth) }
}

spec fn after_passing(now: Progress, turns: [Turn], depth: Size) -> Progress {
  leveled(after_turns(now, turns), depth)
}

spec fn last_verdict(now: Progress, passed: [Turn], tail: [Turn], depth: Size) -> Bool? {
  after_turns(after_passing(now, passed, depth), tail).verdict
}

// `turns` is one rule at `depth`, and all that are nested under it.
spec fn is_branch(turns: [Turn], depth: Int) -> Bool {
  turns.size > 0
    and turns[0].depth == depth
    and every inner in 1..turns.size { turns[inner].depth > depth }
}

spec fn starts_within(turns: [Turn], depth: Int) -> Bool {
  turns.size == 0 or turns[0].depth <= depth
}

spec fn is_track(turns: [Turn], track: Track) -> Bool {
  if not (track.at < track.end <= turns.size and track.cuts.size > 0) { return false }
  (first, last, depth) = (track.cuts[0], track.cuts[track.cuts.size - 1], turns[track.at].depth)
  is_branch(turns[track.at..track.end], depth)
    and (every cut in track.cuts { first <= cut <= last <= turns.size })
    and last <= turns.size
    and (every next in 1..track.cuts.size {
      track.cuts[next - 1] < track.cuts[next] <= turns.size
        and is_branch(turns[track.cuts[next - 1]..track.cuts[next]], depth)
    })
    and starts_within(turns[max(last, track.end)..], depth)
}

proof fn a_verdict_is_final(now: Progress, turns: [Turn], done: Int) {
  require 0 <= done <= turns.size

  claim if after_turns(now, turns[..done]).verdict is not none {
    after_turns(now, turns) == after_turns(now, turns[..done])
  }

  decreases turns.size

  if done == turns.size { return }
  a_verdict_is_final(now, turns[..turns.size - 1], done)
}

proof fn a_miss_changes_nothing(now: Progress, branch: [Turn], depth: Size) {
  require is_branch(branch, depth), now.open_depth <= depth

  claim if not is_match(now, branch[0]) { after_turns(now, branch) == now }
  decreases branch.size

  if branch.size > 1 {
    a_miss_changes_nothing(now, branch[..branch.size - 1], depth)
  }
}

proof fn turns_join(now: Progress, upper: [Turn], lower: [Turn]) {
  claim after_turns(now, upper + lower) == after_turns(after_turns(now, upper), lower)
  decreases lower.size

  if lower.size == 0 { return }
  turns_join(now, upper, lower[..lower.size - 1])
}

proof fn passes_join(now: Progress, upper: [Turn], lower: [Turn], depth: Size, next_depth: Size) {
  require starts_within(lower, depth), next_depth <= depth

  claim after_passing(after_passing(now, upper, depth), lower, next_depth)
    == after_passing(now, upper + lower, next_depth)

  middle = after_turns(now, upper)
  if lower.size == 0 { return }
  if middle.verdict is not none {
    a_verdict_is_final(middle, lower, 0)
  } else {
    turns_join(middle, lower[..1], lower[1..])
    turns_join(leveled(middle, depth), lower[..1], lower[1..])
  }
}

proof fn cuts_start_rules(turns: [Turn], track: Track, index: Int) {
  require is_track(turns, track), 0 <= index < track.cuts.size

  claim starts_within(
    turns[track.cuts[index]..track.cuts[track.cuts.size - 1]],
    turns[track.at].depth,
  )
}

proof fn parts_give_the_verdict(start: Progress, turns: [Turn], track: Track, index: Int) {
  require is_track(turns, track), 0 <= index < track.cuts.size

  spec (first, cut, last) = (track.cuts[0], track.cuts[index], track.cuts[track.cuts.size - 1])
  spec above = turns[..min(first, track.at)] + turns[first..cut]
  spec (branch, tail) = (turns[track.at..track.end], turns[max(last, track.end)..])
  spec depth = turns[track.at].depth
  claim after_turns(start, track.arranged(turns, cut)).verdict == last_verdict(
    after_passing(after_passing(start, above, depth), branch, depth),
    turns[cut..last],
    tail,
    depth,
  )

  cuts_start_rules(turns, track, index)
  passes_join(start, above + branch + turns[cut..last], tail, depth, 0)
}

// Each label has its own number, and they count from 0.
spec fn is_numbering(numbers: Map<Text, Size>) -> Bool {
  every label, number in numbers {
    number < numbers.size and every other, same in numbers { same != number or other == label }
  }
}

// `needs` has the numbers of just the labels that are tested.
spec fn are_needs(needs: [Size], tests: [Test], numbers: Map<Text, Size>) -> Bool {
  (every test in tests {
    if test is :has_label(label) { numbers.get(label) is some(number) and needs.has(number) }
  })
    and every number in needs {
      any test in tests { test is :has_label(label) and numbers.get(label) == number }
    }
}

spec fn stands_for(
  turn: Turn,
  entry: Entry,
  sample: Message,
  folder: Text,
  numbers: Map<Text, Size>,
) -> Bool {
  turn.depth == entry.depth
    and turn.passes == (every test in entry.rule.tests {
      test is :has_label(_) or route.passes(test, sample, Set())
    })
    and are_needs(turn.needs, entry.rule.tests, numbers)
    and (every label, number in numbers { turn.adds.has(number) == entry.rule.labels.has(label) })
    and match entry.rule.folder {
      some(chosen) => turn.verdict == (chosen == folder)
      none => if entry.rule.stops {
        turn.verdict == (folder == inbox)
      } else {
        turn.verdict is none
      }
    }
}

spec fn stand_for(
  turns: [Turn],
  entries: [Entry],
  sample: Message,
  folder: Text,
  numbers: Map<Text, Size>,
) -> Bool {
  turns.size == entries.size
    and every at in 0..turns.size { stands_for(turns[at], entries[at], sample, folder, numbers) }
}

spec fn is_start(now: Progress, numbers: Map<Text, Size>) -> Bool {
  now.verdict is none
    and now.open_depth == 0
    and now.labels.size == numbers.size
    and every has_label in now.labels { not has_label }
}

// With no verdict yet, the progress has the labels and the failed tests that a replay has by then.
spec fn agrees(
  now: Progress,
  entries: [Entry],
  matched: [Bool],
  numbers: Map<Text, Size>,
  done: Int,
) -> Bool {
  0 <= done <= entries.size
    and matched.size == entries.size
    and now.labels.size == numbers.size
    and (every label, number in numbers {
      number < now.labels.size
        and now.labels[number] == is_added_before(entries, matched, done, label)
    })
    and (every outer in 0..done {
      if not matched[outer] and is_open(entries, outer, done) {
        now.open_depth <= entries[outer].depth
      }
    })
    and (if done == 0 {
      now.open_depth == 0
    } else {
      now.open_depth > entries[done - 1].depth or any outer in 0..done {
        not matched[outer]
          and is_open(entries, outer, done)
          and entries[outer].depth == now.open_depth
      }
    })
}

// The rule at `done` is nested under the one at `outer`, if it's deeper.
spec fn is_open(entries: [Entry], outer: Int, done: Int) -> Bool {
  0 <= outer < done <= entries.size
    and every between in outer + 1..done { entries[between].depth > entries[outer].depth }
}

spec fn settles(entries: [Entry], matched: [Bool], at: Int) -> Bool {
  0 <= at < entries.size
    and at < matched.size
    and matched[at]
    and (entries[at].rule.folder is not none or entries[at].rule.stops)
}

proof fn a_turn_matches_as_its_rule_does(
  now: Progress,
  turn: Turn,
  sweep: Sweep,
  entries: [Entry],
  matched: [Bool],
  done: Int,
) {
  require 0 <= done < entries.size, outline.skips_no_level(entries), now.verdict is none
  require agrees(now, entries, matched, sweep.numbers, done)
  require stands_for(turn, entries[done], sweep.sample, sweep.folder, sweep.numbers)

  claim is_match(now, turn) == should_match(entries, sweep.sample, matched, done)
}

// The verdict is that of the first rule that matches and files or stops.
proof fn turns_follow_the_replay(
  start: Progress,
  turns: [Turn],
  sweep: Sweep,
  entries: [Entry],
  matched: [Bool],
  done: Int,
) {
  require is_start(start, sweep.numbers), 0 <= done <= entries.size
  require outline.skips_no_level(entries), matched.size == entries.size
  require stand_for(turns, entries, sweep.sample, sweep.folder, sweep.numbers)
  require every at in 0..entries.size {
    matched[at] == should_match(entries, sweep.sample, matched, at)
  }

  spec now = after_turns(start, turns[..done])
  claim if now.verdict is none {
    agrees(now, entries, matched, sweep.numbers, done)
      and every at in 0..done { not settles(entries, matched, at) }
  } else {
    any first in 0..done {
      settles(entries, matched, first)
        and now.verdict == turns[first].verdict
        and every at in 0..first { not settles(entries, matched, at) }
    }
  }

  decreases done

  if done == 0 { return }
  turns_follow_the_replay(start, turns, sweep, entries, matched, done - 1)
  earlier = after_turns(start, turns[..done - 1])
  if earlier.verdict is not none { return }
  a_turn_matches_as_its_rule_does(earlier, turns[done - 1], sweep, entries, matched, done - 1)
}

proof fn arranged_turns_give_the_folder(sweep: Sweep, track: Track, cut: Int, order: Outline) {
  require track.fits(sweep.rules.entries), track.cuts.has(cut)
  require order.entries == track.arranged(sweep.rules.entries, cut)

  spec start = Progress { labels: List.filled(sweep.numbers.size, false) }
  spec turns = track.arranged(sweep.turns, cut)
  claim (after_turns(start, turns).verdict else (sweep.folder == inbox))
    == (route.replay(order.entries, sweep.sample).folder == sweep.folder)

  taken = route.replay(order.entries, sweep.sample)
  turns_follow_the_replay(start, turns, sweep, order.entries, taken.matched, turns.size)
}
