// Finds the one move that best takes a misfiled message to its pin's folder. Sweeps say which moves
// would, and what else each would refile. With many kinds of sample a Batch says the latter, but no
// move is offered or ruled out on its word alone.
import bitset { BitSet }
import ./batch { Batch }
import ./outline { Direction, Moved, Outline, Track }
import ./pins { Pins }
import ./route
import ./sorter { Change, Proposal, Replay, is_reordering }
import ./sweep { Sweep }

part proofs/fix

// `pins_in_the_way` means that some moves would do, but that each misfiles another sample.
pub type NoFix = not_misfiled | no_move | pins_in_the_way

// A step of a slide. The fix with the least rank is offered. That's the samples that it refiles,
// the places that the rule goes, whether that's downward, and where the rule is now.
data Candidate { rank: (Int, Int, Bool, Int), from: Size, direction: Direction, step: Size }

// A sweep tries one sample on a whole slide, and a batch tries every sample on one order. Sweeps
// are quicker for up to this many kinds of sample, and far quicker if there are many rules.
const few_kinds = 256

// `count` samples that no order can tell apart. The sweep asks if the first stays where it is.
type Kind { first: Size, count: Int, is_protected: Bool, sweep: Sweep }

// What finds the samples that a move would refile. Those in their pins' folders are protected.
type Watch = sweeps(List<Kind>) | batch(Batch, protected: BitSet)

type Search {
  // Asks if the message reaches its pin's folder.
  goal: Sweep,
  watch: Watch,
}

type Findings {
  best: Candidate? = none,
  // What to say if there's no fix.
  obstacle: NoFix = :no_move,
}

// `order` files the sample at `index` in its pin's folder.
fn reaches_pin(now: Replay, pins: Pins, order: Outline, index: Size) -> Bool {
  sample = now.messages[index].value
  pins.folder_of(sample) == route.replay(order.entries, sample).folder
}

// `order` misfiles the sample at `index`, which isn't misfiled now.
fn breaks_pin(now: Replay, pins: Pins, order: Outline, index: Size) -> Bool {
  sample = now.messages[index].value
  not now.is_misfiled(pins, index)
    and pins.forbids(sample, route.replay(order.entries, sample).folder)
}

// The search rules most orders out with no replay, so a proof doesn't know that one would return.
spec fn keeps_pins(now: Replay, pins: Pins, order: Outline) -> Bool {
  every other in 0..now.messages.size {
    breaks_pin(now, pins, order, other) returns _ and not breaks_pin(now, pins, order, other)
  }
}

spec fn is_fix(now: Replay, pins: Pins, order: Outline, index: Size) -> Bool {
  index < now.messages.size
    and reaches_pin(now, pins, order, index) returns _
    and reaches_pin(now, pins, order, index)
    and keeps_pins(now, pins, order)
}

spec fn has_no_fix(now: Replay, pins: Pins, index: Size, orders: [Moved]) -> Bool {
  every moved in orders { not is_fix(now, pins, moved.outline, index) }
}

pub fn find(now: Replay, pins: Pins, index: Size, max_kinds: Size = few_kinds) -> Proposal {
  require index < now.messages.size

  // What's offered files the message in its pin's folder, and misfiles no other.
  claim if succeeds {
    is_reordering(result.replay.value, now)
      and pins.folder_of(now.messages[index].value) == result.replay.routes[index].folder
      and every other in 0..now.messages.size {
        if result.replay.is_misfiled(pins, other) { now.is_misfiled(pins, other) }
      }
  }

  claim if succeeds { result.change is :fix(_, _) }

  // A misfiled message goes without only if no run of ups or of downs is a fix.
  claim if fails and now.is_misfiled(pins, index) {
    every at in 0..now.outline.entries.size {
      has_no_fix(now, pins, index, now.outline.slide(at, :up))
        and has_no_fix(now, pins, index, now.outline.slide(at, :down))
    }
  }

  if not now.is_misfiled(pins, index) { fail NoFix.not_misfiled }

  search = Search.new(now, pins, index, max_kinds)
  var findings = Findings {}
  for at in 0..now.outline.entries.size {
    invariant is_promising(now, pins, index, findings.best)
    invariant if findings.best is none {
      every done in 0..at {
        has_no_fix(now, pins, index, now.outline.slide(done, :up))
          and has_no_fix(now, pins, index, now.outline.slide(done, :down))
      }
    }

    search.try_slide(now, pins, index, now.outline.track(at, :up), edit findings)
    search.try_slide(now, pins, index, now.outline.track(at, :down), edit findings)
  }

  chosen = findings.best else fail findings.obstacle
  moved = now.outline.slide(chosen.from, chosen.direction)[chosen.step]
  replay = Replay.new(moved.outline, now.messages)
  if replay.misfiled(pins).any(other => not now.is_misfiled(pins, other)) {
    panic("the search refiled too little")
  }

  change = Change.fix(chosen.from, chosen.direction)
  Proposal { replay: Frozen.of(replay), at: moved.at, change }
}

fn Search.new(now: Replay, pins: Pins, index: Size, max_kinds: Size) -> Search {
  require index < now.messages.size

  claim result.is_for(now, pins, index)

  sample = now.messages[index].value
  wanted = pins.folder_of(sample) else panic("a misfiled sample has a pin")
  watch: Watch = match kinds_of(now, pins, max_kinds) {
    some(kinds) => :sweeps(kinds)
    none => :batch(Batch.new(now), well_filed(now, pins))
  }

  Search { goal: Sweep.new(now.outline, sample, wanted), watch }
}

// Returns none if there are too many.
fn kinds_of(now: Replay, pins: Pins, max_kinds: Size) -> List<Kind>? {
  claim if result is some(kinds) { are_kinds(kinds, now, pins) }

  var kinds = List<Kind>(), places = Map<(Bool, List<Bool>), Size>()
  for index, sample in now.messages {
    folder = now.routes[index].folder
    is_protected = pins.folder_of(sample.value) == folder
    passed = now.outline.entries.map(entry => route.passes_header(entry.rule.value, sample.value))
    place = places.get_or_insert((is_protected, passed), kinds.size)
    if place == max_kinds { return none }
    if place == kinds.size {
      sweep = Sweep.new(now.outline, sample.value, folder)
      kinds.push(Kind { first: index, count: 0, is_protected, sweep })
    }

    kinds[place].count += 1
  }

  kinds
}

// Tries a rule in each place that it can reach in one direction.
fn Search.try_slide(
  self,
  now: Replay,
  pins: Pins,
  index: Size,
  track: Track,
  edit findings: Findings,
) {
  proved require @is_for(now, pins, index), track.fits(now.outline.entries)
  proved require is_promising(now, pins, index, findings.best)

  claim is_promising(now, pins, index, findings.best)
  claim if findings.best is none {
    (old findings).best is none
      and has_no_fix(now, pins, index, now.outline.slide(track.at, track.direction))
  }

  reached = @goal.slide(track)
  if not reached.has(true) { return }
  costs = match @watch {
    :sweeps(kinds) => costs_by_sweeps(kinds, now, pins, track)
    :batch(batch, protected) => costs_by_batch(batch, protected, now, pins, track, reached)
  }

  for step, is_reached in reached {
    invariant if now.outline.slide(track.at, track.direction) returns orders {
      if findings.best is none { has_no_fix(now, pins, index, orders[..step]) }
    }

    prove if now.outline.slide(track.at, track.direction) returns orders {
      if reaches_pin(now, pins, orders[step].outline, index) returns does { does == is_reached }
    }

    if not is_reached { continue }
    refiled = costs[step] else {
      findings.obstacle = :pins_in_the_way
      continue
    }

    rank = (refiled, step + 1, track.direction is :down, track.at)
    if findings.best is some(rival) and rival.rank < rank { continue }
    findings.best = Candidate { rank, from: track.at, direction: track.direction, step }
  }
}

// How many samples each step of a slide refiles, or none if it misfiles one.
fn costs_by_sweeps(kinds: [Kind], now: Replay, pins: Pins, track: Track) -> List<Int?> {
  proved require are_kinds(kinds, now, pins), track.fits(now.outline.entries)

  spec orders = now.outline.slide(track.at, track.direction)
  claim result.size == track.cuts.size - 1
  claim every step, moved in orders {
    if result.get(step) == some(none) { not keeps_pins(now, pins, moved.outline) }
  }

  var costs = List<Int?>.filled(track.cuts.size - 1, 0)
  for kind in kinds {
    for step, stays in kind.sweep.slide(track) {
      invariant every other, moved in orders {
        if costs.get(other) == some(none) { not keeps_pins(now, pins, moved.outline) }
      }

      if not stays and costs[step] is some(count) {
        prove if kind.is_protected {
          if breaks_pin(now, pins, orders[step].outline, kind.first) returns does { does }
        }

        costs[step] = if kind.is_protected { none } else { count + kind.count }
      }
    }
  }

  costs
}

// The same, but only for the steps that are `wanted`. The others get none.
fn costs_by_batch(
  batch: Batch,
  protected: BitSet,
  now: Replay,
  pins: Pins,
  track: Track,
  wanted: [Bool],
) -> List<Int?> {
  require track.at < now.outline.entries.size

  claim every step, moved in now.outline.slide(track.at, track.direction) {
    if wanted.get(step) == true and result.get(step) == some(none) {
      not keeps_pins(now, pins, moved.outline)
    }
  }

  orders = now.outline.slide(track.at, track.direction)
  var costs = List<Int?>.filled(orders.size, none)
  for step, moved in orders {
    invariant every done in 0..step {
      if wanted.get(done) == true and costs.get(done) == some(none) {
        not keeps_pins(now, pins, orders[done].outline)
      }
    }

    if not wanted[step] { continue }
    refiled = batch.refiled(moved.outline.entries)
    if first_shared(refiled, protected) is some(other) {
      if not breaks_pin(now, pins, moved.outline, other) { panic("the batch refiled too much") }
    } else {
      costs[step] = refiled.count()
    }
  }

  costs
}

// The samples that are in their pins' folders.
fn well_filed(now: Replay, pins: Pins) -> BitSet {
  var indexes = BitSet.new()
  for index, sample in now.messages {
    if pins.folder_of(sample.value) == now.routes[index].folder { indexes.add(index) }
  }

  indexes
}

fn first_shared(a: BitSet, b: BitSet) -> Size? {
  var shared = copy a
  shared.retain_all(b)
  shared.first_from(0)
}
