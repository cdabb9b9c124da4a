// What a run of stages does, why it can be taken in parts, and why it agrees with a replay.
part of sweep

spec fn is_match(now: Progress, stage: Stage) -> Bool {
  now.verdict is none
    and stage.depth <= now.open_depth
    and stage.passes
    and every label in stage.needs { label < now.labels.size and now.labels[label] }
}

spec fn after_stage(now: Progress, stage: Stage) -> Progress {
  if now.verdict is not none { return now }
  if not is_match(now, stage) { return leveled(now, stage.depth) }
  labels = range_list(0, now.labels.size).map(label => now.labels[label] or stage.adds.has(label))
  Progress { labels, open_depth: stage.depth + 1, verdict: stage.verdict }
}

spec fn after_stages(now: Progress, stages: [Stage]) -> Progress {
  last = stages.last() else return now
  after_stage(after_stages(now, stages[..stages.size - 1]), last)
}

spec fn leveled(now: Progress, depth: Size) -> Progress {
  Progress { ..now, open_depth: min(now.open_depth, depth) }
}

spec fn after_passing(now: Progress, stages: [Stage], depth: Size) -> Progress {
  leveled(after_stages(now, stages), depth)
}

spec fn last_verdict(now: Progress, passed: [Stage], tail: [Stage], depth: Size) -> Bool? {
  after_stages(after_passing(now, passed, depth), tail).verdict
}

// `stages` is one rule at `depth`, and all that are nested under it.
spec fn has_one_root(stages: [Stage], depth: Int) -> Bool {
  stages.size > 0
    and stages[0].depth == depth
    and every inner in 1..stages.size { stages[inner].depth > depth }
}

spec fn starts_within(stages: [Stage], depth: Int) -> Bool {
  stages.size == 0 or stages[0].depth <= depth
}

spec fn is_track(stages: [Stage], track: Track) -> Bool {
  if not (track.at < track.end <= stages.size and track.cuts.size > 0) { return false }
  (first, last, depth) = (track.cuts[0], track.cuts[track.cuts.size - 1], stages[track.at].depth)
  has_one_root(stages[track.at..track.end], depth)
    and (every cut in track.cuts { first <= cut <= last <= stages.size })
    and last <= stages.size
    and (every next in 1..track.cuts.size {
      track.cuts[next - 1] < track.cuts[next] <= stages.size
        and has_one_root(stages[track.cuts[next - 1]..track.cuts[next]], depth)
    })
    and starts_within(stages[max(last, track.end)..], depth)
}

proof fn a_verdict_is_final(now: Progress, stages: [Stage], done: Int) {
  require 0 <= done <= stages.size

  claim if after_stages(now, stages[..done]).verdict is not none {
    after_stages(now, stages) == after_stages(now, stages[..done])
  }

  decreases stages.size

  if done == stages.size { return }
  a_verdict_is_final(now, stages[..stages.size - 1], done)
}

proof fn a_miss_changes_nothing(now: Progress, branch: [Stage], depth: Size) {
  require has_one_root(branch, depth), now.open_depth <= depth

  claim if not is_match(now, branch[0]) { after_stages(now, branch) == now }
  decreases branch.size

  if branch.size > 1 {
    a_miss_changes_nothing(now, branch[..branch.size - 1], depth)
  }
}

proof fn stages_join(now: Progress, upper: [Stage], lower: [Stage]) {
  claim after_stages(now, upper + lower) == after_stages(after_stages(now, upper), lower)
  decreases lower.size

  if lower.size == 0 { return }
  stages_join(now, upper, lower[..lower.size - 1])
}

proof fn passes_join(now: Progress, upper: [Stage], lower: [Stage], depth: Size, next_depth: Size) {
  require starts_within(lower, depth), next_depth <= depth

  claim after_passing(after_passing(now, upper, depth), lower, next_depth)
    == after_passing(now, upper + lower, next_depth)

  middle = after_stages(now, upper)
  if lower.size == 0 { return }
  if middle.verdict is not none {
    a_verdict_is_final(middle, lower, 0)
  } else {
    stages_join(middle, lower[..1], lower[1..])
    stages_join(leveled(middle, depth), lower[..1], lower[1..])
  }
}

proof fn cuts_start_rules(stages: [Stage], track: Track, index: Int) {
  require is_track(stages, track), 0 <= index < track.cuts.size

  claim starts_within(
    stages[track.cuts[index]..track.cuts[track.cuts.size - 1]],
    stages[track.at].depth,
  )
}

proof fn parts_give_the_verdict(start: Progress, stages: [Stage], track: Track, index: Int) {
  require is_track(stages, track), 0 <= index < track.cuts.size

  spec (first, cut, last) = (track.cuts[0], track.cuts[index], track.cuts[track.cuts.size - 1])
  spec above = stages[..min(first, track.at)] + stages[first..cut]
  spec (branch, tail) = (stages[track.at..track.end], stages[max(last, track.end)..])
  spec depth = stages[track.at].depth
  claim after_stages(start, track.arranged(stages, cut)).verdict == last_verdict(
    after_passing(after_passing(start, above, depth), branch, depth),
    stages[cut..last],
    tail,
    depth,
  )

  cuts_start_rules(stages, track, index)
  passes_join(start, above + branch + stages[cut..last], tail, depth, 0)
}

// Each label has its own number, and they count from 0.
spec fn is_numbering(numbers: Map<Text, Size>) -> Bool {
  every label, number in numbers {
    number < numbers.size and every other, same in numbers { same != number or other == label }
  }
}

// `needs` has the numbers of just the labels that are tested.
spec fn are_needs(needs: [Size], tests: [Test], numbers: Map<Text, Size>) -> Bool {
  (every test in tests {
    if test is :has_label(label) { numbers.get(label) is some(number) and needs.has(number) }
  })
    and every number in needs {
      any test in tests { test is :has_label(label) and numbers.get(label) == number }
    }
}

spec fn stands_for(
  stage: Stage,
  entry: Entry,
  sample: Message,
  folder: Text,
  numbers: Map<Text, Size>,
) -> Bool {
  stage.depth == entry.depth
    and stage.passes == (every test in entry.rule.tests {
      test is :has_label(_) or route.passes(test, sample, Set())
    })
    and are_needs(stage.needs, entry.rule.tests, numbers)
    and (every label, number in numbers { stage.adds.has(number) == entry.rule.labels.has(label) })
    and match entry.rule.folder {
      some(chosen) => stage.verdict == (chosen == folder)
      none => if entry.rule.stops {
        stage.verdict == (folder == inbox)
      } else {
        stage.verdict is none
      }
    }
}

spec fn stand_for(
  stages: [Stage],
  entries: [Entry],
  sample: Message,
  folder: Text,
  numbers: Map<Text, Size>,
) -> Bool {
  stages.size == entries.size
    and every at in 0..stages.size { stands_for(stages[at], entries[at], sample, folder, numbers) }
}

spec fn is_start(now: Progress, numbers: Map<Text, Size>) -> Bool {
  now.verdict is none
    and now.open_depth == 0
    and now.labels.size == numbers.size
    and every has_label in now.labels { not has_label }
}

// With no verdict yet, the progress has the labels and the failed tests that a replay has by then.
spec fn agrees(
  now: Progress,
  entries: [Entry],
  matched: [Bool],
  numbers: Map<Text, Size>,
  done: Int,
) -> Bool {
  0 <= done <= entries.size
    and matched.size == entries.size
    and now.labels.size == numbers.size
    and (every label, number in numbers {
      number < now.labels.size
        and now.labels[number] == is_added_before(entries, matched, done, label)
    })
    and (every outer in 0..done {
      if not matched[outer] and is_open(entries, outer, done) {
        now.open_depth <= entries[outer].depth
      }
    })
    and (if done == 0 {
      now.open_depth == 0
    } else {
      now.open_depth > entries[done - 1].depth or any outer in 0..done {
        not matched[outer]
          and is_open(entries, outer, done)
          and entries[outer].depth == now.open_depth
      }
    })
}

// The rule at `done` is nested under the one at `outer`, if it's deeper.
spec fn is_open(entries: [Entry], outer: Int, done: Int) -> Bool {
  0 <= outer < done <= entries.size
    and every between in outer + 1..done { entries[between].depth > entries[outer].depth }
}

spec fn settles(entries: [Entry], matched: [Bool], at: Int) -> Bool {
  0 <= at < entries.size
    and at < matched.size
    and matched[at]
    and (entries[at].rule.folder is not none or entries[at].rule.stops)
}

proof fn a_stage_matches_as_its_rule_does(
  now: Progress,
  stage: Stage,
  sweep: Sweep,
  entries: [Entry],
  matched: [Bool],
  done: Int,
) {
  require 0 <= done < entries.size, outline.skips_no_level(entries), now.verdict is none
  require agrees(now, entries, matched, sweep.numbers, done)
  require stands_for(stage, entries[done], sweep.sample, sweep.folder, sweep.numbers)

  claim is_match(now, stage) == should_match(entries, sweep.sample, matched, done)
}

// The verdict is that of the first rule that matches and files or stops.
proof fn stages_follow_the_replay(
  start: Progress,
  stages: [Stage],
  sweep: Sweep,
  entries: [Entry],
  matched: [Bool],
  done: Int,
) {
  require is_start(start, sweep.numbers), 0 <= done <= entries.size
  require outline.skips_no_level(entries), matched.size == entries.size
  require stand_for(stages, entries, sweep.sample, sweep.folder, sweep.numbers)
  require every at in 0..entries.size {
    matched[at] == should_match(entries, sweep.sample, matched, at)
  }

  spec now = after_stages(start, stages[..done])
  claim if now.verdict is none {
    agrees(now, entries, matched, sweep.numbers, done)
      and every at in 0..done { not settles(entries, matched, at) }
  } else {
    any first in 0..done {
      settles(entries, matched, first)
        and now.verdict == stages[first].verdict
        and every at in 0..first { not settles(entries, matched, at) }
    }
  }

  decreases done

  if done == 0 { return }
  stages_follow_the_replay(start, stages, sweep, entries, matched, done - 1)
  earlier = after_stages(start, stages[..done - 1])
  if earlier.verdict is not none { return }
  a_stage_matches_as_its_rule_does(earlier, stages[done - 1], sweep, entries, matched, done - 1)
}

proof fn arranged_stages_give_the_folder(sweep: Sweep, track: Track, cut: Int, order: Outline) {
  require track.fits(sweep.rules.entries), track.cuts.has(cut)
  require order.entries == track.arranged(sweep.rules.entries, cut)

  spec start = Progress { labels: List.filled(sweep.numbers.size, false) }
  spec stages = track.arranged(sweep.stages, cut)
  claim (after_stages(start, stages).verdict else (sweep.folder == inbox))
    == (route.replay(order.entries, sweep.sample).folder == sweep.folder)

  taken = route.replay(order.entries, sweep.sample)
  stages_follow_the_replay(start, stages, sweep, order.entries, taken.matched, stages.size)
}
