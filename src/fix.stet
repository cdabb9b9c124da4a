// Finds the one move that best takes a misfiled message to its pin's folder. A sample that's in its
// pin's folder now is *protected*, and a fix mustn't refile it.
//
// A sweep says which moves would take the message there. More sweeps say what else each would
// refile, or a batch does if there are many kinds of sample. Batches are only tested, so no move is
// offered or ruled out on one's word alone.
import bitset { BitSet }
import ./batch { Batch }
import ./outline { Direction, Outline, Placement }
import ./pins { Pins }
import ./route
import ./sorter { Change, Proposal, Replay, is_reordering }
import ./sweep { Sweep }
import ./track { Track }

part proofs/fix

// `pins_in_the_way` means that some moves would do, but that each misfiles another sample.
pub type NoFix = not_misfiled | no_move | pins_in_the_way

// A sweep tries one sample on a whole slide, and a batch tries every sample on one order. Sweeps
// are quicker for up to this many kinds of sample, and far quicker if there are many rules.
const few_kinds = 256

// A search for a move that takes the sample at `index` to its pin's folder.
type Search {
  now: read Replay,
  pins: read Pins,
  index: Size,
  // Asks if it gets there.
  goal: Sweep,
  watch: Watch,
}
  claim follows(@goal, @now, @index) and @pins.folder_of(@goal.sample) == @goal.folder
  claim if @watch is :sweeps(kinds) { are_kinds(kinds, @now, @pins) }

// What finds the samples that a move would refile.
type Watch = sweeps(List<Kind>) | batch(Batch, protected: BitSet)

// `count` samples that no order can tell apart. The sweep asks if the first stays where it is.
type Kind { first: Size, count: Int, is_protected: Bool, sweep: Sweep }

// What one step of a slide would do. `misfiles` takes the message to its pin's folder too, but
// refiles a protected sample.
type Effect = misses | misfiles | fixes(refiled: Int)

// The fix with the least rank is offered. The fields are compared in this order.
data Rank { refiled: Int, places: Int, is_downward: Bool, row: Int }

Rank is Ordered

// A step of a slide that's a fix.
data Candidate { rank: Rank, from: Size, direction: Direction, step: Size }

type Findings {
  best: Candidate? = none,
  // What to say if there's no fix.
  obstacle: NoFix = :no_move,
}

// `order` files the sample at `index` in its pin's folder.
fn reaches_pin(now: Replay, pins: Pins, order: Outline, index: Size) -> Bool {
  sample = now.messages[index].value
  pins.folder_of(sample) == route.replay(order.entries, sample).folder
}

// `order` misfiles the sample at `index`, which isn't misfiled now.
fn breaks_pin(now: Replay, pins: Pins, order: Outline, index: Size) -> Bool {
  sample = now.messages[index].value
  not now.is_misfiled(pins, index)
    and pins.forbids(sample, route.replay(order.entries, sample).folder)
}

// The search rules most orders out with no replay, so a proof doesn't know that one would return.
spec fn keeps_pins(now: Replay, pins: Pins, order: Outline) -> Bool {
  every other in 0..now.messages.size {
    breaks_pin(now, pins, order, other) returns _ and not breaks_pin(now, pins, order, other)
  }
}

spec fn is_fix(now: Replay, pins: Pins, order: Outline, index: Size) -> Bool {
  index < now.messages.size
    and reaches_pin(now, pins, order, index) returns _
    and reaches_pin(now, pins, order, index)
    and keeps_pins(now, pins, order)
}

spec fn has_no_fix(now: Replay, pins: Pins, index: Size, orders: [Placement]) -> Bool {
  every moved in orders { not is_fix(now, pins, moved.outline, index) }
}

// Only tests pass `max_kinds`, so that they can try a batch on a few samples.
pub fn find(now: Replay, pins: Pins, index: Size, max_kinds: Size = few_kinds) -> Proposal {
  require index < now.messages.size

  // What's offered files the message in its pin's folder, and misfiles no other.
  claim if succeeds {
    is_reordering(result.replay.value, now)
      and pins.folder_of(now.messages[index].value) == result.replay.routes[index].folder
      and every other in 0..now.messages.size {
        if result.replay.is_misfiled(pins, other) { now.is_misfiled(pins, other) }
      }
  }

  claim if succeeds { result.change is :fix(_, _) }

  // A misfiled message goes without only if no run of ups or of downs is a fix.
  claim if fails and now.is_misfiled(pins, index) {
    every at in 0..now.outline.entries.size {
      has_no_fix(now, pins, index, now.outline.slide(at, :up))
        and has_no_fix(now, pins, index, now.outline.slide(at, :down))
    }
  }

  if not now.is_misfiled(pins, index) { fail NoFix.not_misfiled }

  search = Search.new(now, pins, index, max_kinds)
  var findings = Findings {}
  for at in 0..now.outline.entries.size {
    invariant is_promising(now, pins, index, findings.best)
    invariant if findings.best is none {
      every done in 0..at {
        has_no_fix(now, pins, index, now.outline.slide(done, :up))
          and has_no_fix(now, pins, index, now.outline.slide(done, :down))
      }
    }

    search.try_slide(Track.new(now.outline, at, :up), edit findings)
    search.try_slide(Track.new(now.outline, at, :down), edit findings)
  }

  chosen = findings.best else fail findings.obstacle
  moved = now.outline.slide(chosen.from, chosen.direction)[chosen.step]
  replay = Replay.new(moved.outline, now.messages)
  if replay.misfiled(pins).any(other => not now.is_misfiled(pins, other)) {
    panic("the search refiled too little")
  }

  change = Change.fix(chosen.from, chosen.direction)
  Proposal { replay: Frozen.of(replay), at: moved.at, change }
}

fn Search.new(now: Replay, pins: Pins, index: Size, max_kinds: Size) -> Search {
  require index < now.messages.size

  claim result.now == now and result.pins == pins and result.index == index

  sample = now.messages[index].value
  wanted = pins.folder_of(sample) else panic("a misfiled sample has a pin")
  watch: Watch = match kinds_of(now, pins, max_kinds) {
    some(kinds) => :sweeps(kinds)
    none => :batch(Batch.new(now), protected_samples(now, pins))
  }

  Search { now, pins, index, goal: Sweep.new(now.outline, sample, wanted), watch }
}

fn is_protected(now: Replay, pins: Pins, index: Size) -> Bool {
  pins.folder_of(now.messages[index].value) == now.routes[index].folder
}

fn protected_samples(now: Replay, pins: Pins) -> BitSet {
  var indexes = BitSet.new()
  for index in 0..now.messages.size {
    if is_protected(now, pins, index) { indexes.add(index) }
  }

  indexes
}

// Returns none if there are too many.
fn kinds_of(now: Replay, pins: Pins, max_kinds: Size) -> List<Kind>? {
  claim if result is some(kinds) { are_kinds(kinds, now, pins) }

  var kinds = List<Kind>(), places = Map<(Bool, List<Bool>), Size>()
  for index, sample in now.messages {
    protected = is_protected(now, pins, index)
    passed = now.outline.entries.map(entry => route.passes_header(entry.rule.value, sample.value))
    place = places.get_or_insert((protected, passed), kinds.size)
    if place == max_kinds { return none }
    if place == kinds.size {
      sweep = Sweep.new(now.outline, sample.value, now.routes[index].folder)
      kinds.push(Kind { first: index, count: 0, is_protected: protected, sweep })
    }

    kinds[place].count += 1
  }

  kinds
}

// Tries a rule in each place that it can reach in one direction.
fn Search.try_slide(self, track: Track, edit findings: Findings) {
  proved require track.fits(@now.outline.entries)
  proved require is_promising(@now, @pins, @index, findings.best)

  claim is_promising(@now, @pins, @index, findings.best)
  claim if findings.best is none {
    (old findings).best is none
      and has_no_fix(@now, @pins, @index, @now.outline.slide(track.at, track.direction))
  }

  reached = @goal.along(track)
  if not reached.has(true) { return }
  effects = match @watch {
    :sweeps(kinds) => @effects_by_sweeps(kinds, track, reached)
    :batch(batch, protected) => @effects_by_batch(batch, protected, track, reached)
  }

  for step, effect in effects {
    invariant if @now.outline.slide(track.at, track.direction) returns orders {
      if findings.best is none { has_no_fix(@now, @pins, @index, orders[..step]) }
    }

    prove if @now.outline.slide(track.at, track.direction) returns orders {
      if reaches_pin(@now, @pins, orders[step].outline, @index) returns does {
        does == reached[step]
      }
    }

    match effect {
      :misses => {}
      :misfiles => findings.obstacle = :pins_in_the_way
      :fixes(refiled) => {
        rank = Rank {
          refiled,
          places: step + 1,
          is_downward: track.direction is :down,
          row: track.at,
        }

        if findings.best is some(rival) and rival.rank < rank { continue }
        findings.best = Candidate { rank, from: track.at, direction: track.direction, step }
      }
    }
  }
}

// The effect of each step of a slide, given the steps at which the message has `reached` its
// folder.
fn Search.effects_by_sweeps(self, kinds: [Kind], track: Track, reached: [Bool]) -> List<Effect> {
  proved require are_kinds(kinds, @now, @pins), track.fits(@now.outline.entries)
  proved require reached.size == track.cuts.size - 1

  spec orders = @now.outline.slide(track.at, track.direction)
  claim misses_unless(result, reached)
  claim @blames_fairly(result, orders)

  var effects = reached.map(is_reached => if is_reached { Effect.fixes(0) } else { Effect.misses })
  for kind in kinds {
    for step, stays in kind.sweep.along(track) {
      invariant misses_unless(effects, reached) and @blames_fairly(effects, orders)

      if not stays and effects[step] is :fixes(refiled) {
        prove if kind.is_protected {
          if breaks_pin(@now, @pins, orders[step].outline, kind.first) returns does { does }
        }

        effects[step] = if kind.is_protected { :misfiles } else { :fixes(refiled + kind.count) }
      }
    }
  }

  effects
}

// The same, by trying every sample on each order that takes the message to its folder.
fn Search.effects_by_batch(
  self,
  batch: Batch,
  protected: BitSet,
  track: Track,
  reached: [Bool],
) -> List<Effect> {
  require track.at < @now.outline.entries.size

  claim misses_unless(result, reached)
  claim @blames_fairly(result, @now.outline.slide(track.at, track.direction))

  orders = @now.outline.slide(track.at, track.direction)
  var effects = List<Effect>()
  for step, is_reached in reached {
    effects.push(
      if is_reached { @try_order(batch, protected, orders[step].outline) } else { :misses }
    )
  }

  effects
}

// `order` takes the message to its folder.
fn Search.try_order(self, batch: Batch, protected: BitSet, order: Outline) -> Effect {
  claim result is not :misses
  claim if result is :misfiles { not keeps_pins(@now, @pins, order) }

  refiled = batch.refiled(order.entries)
  other = first_shared(refiled, protected) else return :fixes(refiled.count())
  if not breaks_pin(@now, @pins, order, other) { panic("the batch refiled too much") }
  :misfiles
}

fn first_shared(a: BitSet, b: BitSet) -> Size? {
  var shared = copy a
  shared.retain_all(b)
  shared.first_from(0)
}
