// Finds the one move that best takes a misfiled message to its pin's folder. A Batch says what each
// move would refile, but no move is offered or ruled out on its word alone.
import bitset { BitSet }
import ./batch { Batch }
import ./outline { Direction, Moved, Outline, rules_in }
import ./pins { Pins }
import ./route
import ./sorter { Change, Proposal, Replay, is_reordering }

// `pins_in_the_way` means that some moves would do, but that each misfiles another sample.
pub type NoFix = not_misfiled | no_move | pins_in_the_way

// The fix with the least rank is offered. That's the samples that it refiles, the places that the
// rule goes, whether that's downward, and where the rule is now.
data Candidate { rank: (Int, Int, Bool, Int), from: Size, moved: Moved, direction: Direction }

type Search {
  batch: Batch,
  // The samples that are in their pins' folders.
  protected: BitSet,
  best: Candidate? = none,
  // What to say if there's no fix.
  obstacle: NoFix = :no_move,
}

// `order` files the sample at `index` in its pin's folder.
fn reaches_pin(now: Replay, pins: Pins, order: Outline, index: Size) -> Bool {
  sample = now.messages[index].value
  pins.folder_of(sample) == route.replay(order.entries, sample).folder
}

// `order` misfiles the sample at `index`, which isn't misfiled now.
fn breaks_pin(now: Replay, pins: Pins, order: Outline, index: Size) -> Bool {
  sample = now.messages[index].value
  not now.is_misfiled(pins, index)
    and pins.forbids(sample, route.replay(order.entries, sample).folder)
}

spec fn is_fix(now: Replay, pins: Pins, order: Outline, index: Size) -> Bool {
  index < now.messages.size
    and reaches_pin(now, pins, order, index)
    and every other in 0..now.messages.size { not breaks_pin(now, pins, order, other) }
}

spec fn has_no_fix(now: Replay, pins: Pins, index: Size, orders: [Moved]) -> Bool {
  every moved in orders { not is_fix(now, pins, moved.outline, index) }
}

// Any candidate has the same rules, and files the message in its pin's folder.
spec fn is_promising(now: Replay, pins: Pins, index: Size, best: Candidate?) -> Bool {
  if best is some(found) {
    is_permutation(rules_in(found.moved.outline.entries), rules_in(now.outline.entries))
      and index < now.messages.size
      and reaches_pin(now, pins, found.moved.outline, index)
  }
}

pub fn find(now: Replay, pins: Pins, index: Size) -> Proposal {
  require index < now.messages.size

  // What's offered files the message in its pin's folder, and misfiles no other.
  claim if succeeds {
    is_reordering(result.replay.value, now)
      and pins.folder_of(now.messages[index].value) == result.replay.routes[index].folder
      and every other in 0..now.messages.size {
        if result.replay.is_misfiled(pins, other) { now.is_misfiled(pins, other) }
      }
  }

  claim if succeeds { result.change is :fix(_, _) }

  // A misfiled message goes without only if no run of ups or of downs is a fix.
  claim if fails and now.is_misfiled(pins, index) {
    every at in 0..now.outline.entries.size {
      has_no_fix(now, pins, index, now.outline.slide(at, :up))
        and has_no_fix(now, pins, index, now.outline.slide(at, :down))
    }
  }

  if not now.is_misfiled(pins, index) { fail NoFix.not_misfiled }

  var search = Search { batch: Batch.new(now), protected: well_filed(now, pins) }
  for at in 0..now.outline.entries.size {
    invariant is_promising(now, pins, index, search.best)
    invariant if search.best is none {
      every done in 0..at {
        has_no_fix(now, pins, index, now.outline.slide(done, :up))
          and has_no_fix(now, pins, index, now.outline.slide(done, :down))
      }
    }

    search.try_slide(now, pins, index, at, :up)
    search.try_slide(now, pins, index, at, :down)
  }

  chosen = search.best else fail search.obstacle
  replay = Replay.new(chosen.moved.outline, now.messages)
  if replay.misfiled(pins).any(other => not now.is_misfiled(pins, other)) {
    panic("the batch refiled too little")
  }

  change = Change.fix(chosen.from, chosen.direction)
  Proposal { replay: Frozen.of(replay), at: chosen.moved.at, change }
}

// Tries the rule at `at` in each place that it can reach in one direction.
fn Search.try_slide(
  edit self,
  now: Replay,
  pins: Pins,
  index: Size,
  at: Size,
  direction: Direction,
) {
  require index < now.messages.size, at < now.outline.entries.size
  proved require is_promising(now, pins, index, @best)

  claim is_promising(now, pins, index, @best)
  claim if @best is none {
    (old self).best is none and has_no_fix(now, pins, index, now.outline.slide(at, direction))
  }

  orders = now.outline.slide(at, direction)
  for step, moved in orders {
    invariant is_promising(now, pins, index, @best)
    invariant if @best is none {
      (old self).best is none and has_no_fix(now, pins, index, orders[..step])
    }

    if not reaches_pin(now, pins, moved.outline, index) { continue }
    refiled = @batch.refiled(moved.outline.entries)
    if first_shared(refiled, @protected) is some(other) {
      if not breaks_pin(now, pins, moved.outline, other) { panic("the batch refiled too much") }
      @obstacle = :pins_in_the_way
      continue
    }

    rank = (refiled.count(), step + 1, direction is :down, at)
    if @best is some(rival) and rival.rank < rank { continue }
    @best = Candidate { rank, from: at, moved, direction }
  }
}

// The samples that are in their pins' folders.
fn well_filed(now: Replay, pins: Pins) -> BitSet {
  var indexes = BitSet.new()
  for index, sample in now.messages {
    if pins.folder_of(sample.value) == now.routes[index].folder { indexes.add(index) }
  }

  indexes
}

fn first_shared(a: BitSet, b: BitSet) -> Size? {
  var shared = copy a
  shared.retain_all(b)
  shared.first_from(0)
}
