// Finds where one sample ends up for every place that a rule can slide to, in about one pass over
// the rules. Passing one more neighbor seldom makes a difference, and then the rest isn't replayed.
//
// Three modules run the rules, because a search for a fix has too many orders to replay each one:
// - route is the definition. It takes one sample through one order, and records all that happens.
// - sweep takes one sample through every order of a slide, and only asks if it ends in one folder.
//   `Sweep.along` is proved to agree with route.
// - batch takes every sample through one order, for when there are too many to sweep.
import ./message { Message }
import ./outline { Entry, Outline, encloses }
import ./route { inbox, is_added_before, should_match }
import ./rule { Test }
import ./track { Track, a_track_follows_the_slide }

part proofs/sweep

// One rule, cut down to what it does with this sample. Labels are known by number.
type Stage {
  depth: Size,
  // Whether the sample passes its tests of the sender and the subject.
  passes: Bool,
  needs: List<Size>,
  adds: List<Size>,
  // If the rule files or stops, whether that leaves the sample in the folder that's asked about.
  verdict: Bool?,
}

// How far the sample has got. Once there's a verdict, no later rule matters.
type Progress {
  labels: List<Bool>,
  // A rule that's any deeper is under a test that failed.
  open_depth: Int = 0,
  verdict: Bool? = none,
}

// Asks whether `sample` ends up in `folder`.
pub type Sweep {
  pub readonly rules: Outline,
  pub readonly sample: Message,
  pub readonly folder: Text,
  numbers: Map<Text, Size>,
  stages: List<Stage>,
}
  claim is_numbering(@numbers) and stand_for(@stages, @rules.entries, @sample, @folder, @numbers)

pub fn Sweep.new(rules: Outline, sample: Message, folder: Str) -> Sweep {
  claim result.rules == rules and result.sample == sample and result.folder == folder

  numbers = number_labels(rules.entries)
  stages = rules.entries.map(entry => stage_of(entry, sample, folder, numbers))
  Sweep { rules, sample, folder, numbers, stages }
}

// A label that no rule tests makes no difference, so it gets no number.
fn number_labels(entries: [Entry]) -> Map<Text, Size> {
  claim is_numbering(result)

  var numbers = Map<Text, Size>()
  for entry in entries {
    for test in entry.rule.tests {
      if test is :has_label(label) and not numbers.has(label) { numbers[label] = numbers.size }
    }
  }

  numbers
}

fn stage_of(entry: Entry, sample: Message, folder: Str, numbers: Map<Text, Size>) -> Stage {
  proved require is_numbering(numbers)

  claim stands_for(result, entry, sample, folder, numbers)

  rule = entry.rule.value
  var needs = List<Size>()
  for done, test in rule.tests {
    invariant are_needs(needs, rule.tests[..done], numbers)

    if test is :has_label(label) { needs.push(numbers[label]) }
  }

  settles = rule.folder is not none or rule.stops
  Stage {
    depth: entry.depth,
    passes: route.passes_header(rule, sample),
    needs,
    adds: rule.labels.filter_map(label => numbers.get(label)),
    verdict: if settles { (rule.folder else inbox) == folder } else { none },
  }
}

// Whether the sample ends up in the folder, after each step of the slide along `track`.
pub fn Sweep.along(self, track: Track) -> List<Bool> {
  proved require track.fits(@rules.entries)

  // It's what a replay of each order would say.
  claim result.size == track.cuts.size - 1
  claim result.size == @rules.slide(track.at, track.direction).size
  claim every step, moved in @rules.slide(track.at, track.direction) {
    result[step] == (route.replay(moved.outline.entries, @sample).folder == @folder)
  } by {
    arranged_stages_give_the_folder(self, track, track.cuts[track.cut_after(step)], moved.outline)
  }

  proof a_track_follows_the_slide(@rules, track)
  verdicts =
    verdicts_at_cuts(@stages, track, Progress { labels: List.filled(@numbers.size, false) })
  otherwise = @folder == inbox
  List.filled_by(track.cuts.size - 1, step => verdicts[track.cut_after(step)] else otherwise)
}

// The verdict with the sliding rules at each cut, found by taking them down a neighbor at a time.
fn verdicts_at_cuts(stages: [Stage], track: Track, start: Progress) -> List<Bool?> {
  proved require is_track(stages, track)

  claim result.size == track.cuts.size
  claim every index, cut in track.cuts {
    result[index] == after_stages(start, track.arranged(stages, cut)).verdict
  }

  branch = stages[track.at..track.end]
  depth = branch[0].depth
  (first, last) = (track.cuts[0], track.cuts[track.cuts.size - 1])
  (head, tail) = (stages[..min(first, track.at)], stages[max(last, track.end)..])

  // The progress just before and just after the sliding rules, if they're at the present cut.
  var before = copy start
  before.pass(head, depth)
  var after = copy before
  after.pass(branch, depth)

  var verdict = after.finish(stages[first..last], tail, depth)
  var verdicts: List<Bool?> = [verdict]
  proof parts_give_the_verdict(start, stages, track, 0)
  for next in 1..track.cuts.size {
    invariant verdicts.size == next
    invariant before == after_passing(start, head + stages[first..track.cuts[next - 1]], depth)

    // This is what lets a verdict stand when the rules trade places with no effect on `after`.
    invariant after == after_passing(before, branch, depth)
    invariant verdict == last_verdict(after, stages[track.cuts[next - 1]..last], tail, depth)

    (previous, cut) = (track.cuts[next - 1], track.cuts[next])
    neighbor = stages[previous..cut]
    proof cuts_start_rules(stages, track, next)
    proof passes_join(start, head + stages[first..previous], neighbor, depth, depth)
    proof passes_join(after, neighbor, stages[cut..last], depth, depth)
    if not trade_places(edit before, edit after, branch, neighbor) {
      verdict = after.finish(stages[cut..last], tail, depth)
    }

    proof parts_give_the_verdict(start, stages, track, next)
    verdicts.push(verdict)
  }

  verdicts
}

// Moves `branch` below `neighbor`. Returns true only if the rules below both can't tell.
fn trade_places(
  edit before: Progress,
  edit after: Progress,
  branch: [Stage],
  neighbor: [Stage],
) -> Bool {
  proved require branch.size > 0
  proved require has_one_root(branch, branch[0].depth), has_one_root(neighbor, branch[0].depth)
  proved require before.open_depth <= branch[0].depth
  proved require after == after_passing(before, branch, branch[0].depth)

  claim before == after_passing(old before, neighbor, branch[0].depth)
  claim after == after_passing(before, branch, branch[0].depth)
  claim if result { after == after_passing(old after, neighbor, branch[0].depth) }

  depth = branch[0].depth
  proof a_miss_changes_nothing(before, neighbor, depth)
  if not before.matches(neighbor[0]) and not after.matches(neighbor[0]) { return true }

  did_match = before.matches(branch[0])
  before.pass(neighbor, depth)
  after.pass(neighbor, depth)
  if not did_match and not before.matches(branch[0]) { return true }

  var traded = copy before
  traded.pass(branch, depth)
  is_same = traded == after
  after = traded
  is_same
}

fn Progress.matches(self, stage: Stage) -> Bool {
  claim result == is_match(self, stage)

  @verdict is none
    and stage.depth <= @open_depth
    and stage.passes
    and stage.needs.all(label => @labels[label])
}

// Goes through these stages, and gets ready for a rule that's no deeper than `next_depth`.
fn Progress.pass(edit self, stages: [Stage], next_depth: Size) {
  claim self == after_passing(old self, stages, next_depth)

  for done, stage in stages {
    invariant self == after_stages(old self, stages[..done])

    if @verdict is not none {
      proof a_verdict_is_final(old self, stages, done)
      break
    }

    @pass_one(stage)
  }

  @open_depth = min(@open_depth, next_depth)
}

fn Progress.pass_one(edit self, stage: Stage) {
  proved require @verdict is none

  claim self == after_stage(old self, stage)

  if @matches(stage) {
    for label in stage.adds { @labels[label] = true }
    (@open_depth, @verdict) = (stage.depth + 1, stage.verdict)
  } else {
    @open_depth = min(@open_depth, stage.depth)
  }
}

// The verdict after going through `passed` and then `tail`.
fn Progress.finish(self, passed: [Stage], tail: [Stage], depth: Size) -> Bool? {
  claim result == last_verdict(self, passed, tail, depth)

  var ahead = copy self
  ahead.pass(passed, depth)
  ahead.pass(tail, 0)
  ahead.verdict
}
