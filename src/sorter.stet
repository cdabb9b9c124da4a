// The order of the rules, with each sample's route through it. Every change of order goes through
// this module, which holds back one that would refile a pinned message.
import ./fix
import ./late_labels { LateLabel }
import ./message { Message }
import ./outline { Direction, Outline, Placement, rules_in }
import ./pins { Pins, key_of }
import ./report { Tally }
import ./route { Route }

// An order, and what it does with the samples.
pub type Replay {
  pub readonly outline: Outline,
  pub readonly messages: List<Frozen<Message>>,
  pub readonly routes: List<Route>,
  // These have an item for each rule.
  pub readonly tallies: List<Tally>,
  pub readonly late: List<Map<LateLabel, Int>>,
}
  claim @routes.size == @messages.size
  claim every index in 0..@messages.size {
    @routes[index] == route.replay(@outline.entries, @messages[index].value)
  }
  claim @tallies.size == @outline.entries.size
  claim every turn in 0..@tallies.size {
    @tallies[turn] == report.tally(@outline.entries, @routes, turn)
  }
  // This follows from the claim above, but a proof can use it without knowing that `tally` returns.
  claim every victim in 0..@tallies.size {
    every thief: Size {
      (@tallies[victim].stolen_by.get(thief) else [])
        == report.stolen(@outline.entries, @routes, thief, victim, @routes.size)
    }
  }
  claim @late.size == @outline.entries.size
  claim every turn in 0..@late.size {
    @late[turn] == late_labels.count(@outline, @messages, @routes, turn)
  }

pub fn Replay.new(take outline: Outline, take messages: List<Frozen<Message>>) -> Replay {
  claim result.outline == outline and result.messages == messages

  routes = messages.map(sample => route.replay(outline.entries, sample.value))
  tallies =
    List.filled_by(outline.entries.size, turn => report.tally(outline.entries, routes, turn))
  late =
    List.filled_by(outline.entries.size, turn => late_labels.count(outline, messages, routes, turn))
  Replay { outline, messages, routes, tallies, late }
}

// Whether the sample at `index` isn't in its pin's folder.
pub fn Replay.is_misfiled(self, pins: Pins, index: Size) -> Bool {
  pins.forbids(@messages[index].value, @routes[index].folder)
}

pub fn Replay.misfiled(self, pins: Pins) -> List<Size> {
  claim every index: Size {
    result.has(index) == (index < @messages.size and @is_misfiled(pins, index))
  }

  var indexes = List<Size>()

  // The screen counts these after every key.
  if pins.by_key.is_empty() { return indexes }
  for index in 0..@messages.size {
    if @is_misfiled(pins, index) { indexes.push(index) }
  }

  indexes
}

// `step` is a move by one place or level. `from` is where the rule is in the current order.
pub type Change = step(from: Size) | fix(from: Size, direction: Direction) | undo

// An order that may be adopted. `at` is where the moved rule is in it.
pub data Proposal { replay: Frozen<Replay>, at: Size, change: Change }

// `moved` and `undone` hold the rule's new position.
pub type Outcome = moved(Size) | undone(Size) | needs_confirmation | nowhere_to_go

pub type Sorter {
  pub readonly current: Frozen<Replay>,
  // What `current` was before the last move or undo.
  pub readonly previous: Frozen<Replay>,
  pub readonly pins: Frozen<Pins>,
  // The move or undo that's waiting to be confirmed.
  pub readonly pending: Proposal? = none,
  // For each move that hasn't been undone, oldest first, the order before it and where its rule
  // was. The routes are far larger, so an undo works them out again.
  pub readonly history: List<Frozen<Placement>> = [],
}
  claim is_reordering(@previous.value, @current.value)
  claim if @pending is some(proposal) { is_reordering(proposal.replay.value, @current.value) }
  claim every earlier in @history { has_same_rules(earlier.outline, @current.outline) }
  claim if @pending is some(proposal) and proposal.change is :undo {
    @would_restore(proposal.replay.outline, proposal.at)
  }
  // Whatever is done, undoing every move would give back the order that was loaded.
  claim every method { @first_order() == (old self).first_order() }
  // Pinning, and a move that's only offered or is declined, leave what can be undone as it was.
  claim every method except [move, undo, propose, confirm] {
    @history == (old self).history and @current == (old self).current
  }
  // Whatever is done, the rules and the samples stay the same.
  claim every method { is_reordering(@current.value, (old self).current.value) }
  // Nothing but a confirmation changes the folder of a pinned message.
  claim every method except [confirm] {
    every index in 0..@current.routes.size {
      if (old self).is_pinned(index) {
        @current.routes[index].folder == (old self).current.routes[index].folder
      }
    }
  }
  claim every method except [toggle_pin, pin] { @pins == (old self).pins }

// Each message that was pinned is in the folder that it was in.
pub spec fn keeps_pinned(before: Sorter, after: Sorter) -> Bool {
  after.current.routes.size == before.current.routes.size
    and every index in 0..before.current.routes.size {
      if before.is_pinned(index) {
        after.current.routes[index].folder == before.current.routes[index].folder
      }
    }
}

pub spec fn is_reordering(a: Replay, b: Replay) -> Bool {
  a.messages == b.messages and has_same_rules(a.outline, b.outline)
}

spec fn has_same_rules(a: Outline, b: Outline) -> Bool {
  is_permutation(rules_in(a.entries), rules_in(b.entries))
}

// The order that's left once there's nothing to undo.
pub spec fn Sorter.first_order(self) -> Outline {
  if @history.first() is some(earliest) { earliest.outline } else { @current.outline }
}

// The next undo would give back `order`, and its rule would be at `at`.
spec fn Sorter.would_restore(self, order: Outline, at: Size) -> Bool {
  @history.last() is some(last) and last.outline == order and last.at == at
}

// `later` has one more move to undo, which would give back the order of `earlier`.
spec fn is_one_move_on(earlier: Sorter, later: Sorter) -> Bool {
  later.history.last() is some(last)
    and last.outline == earlier.current.outline
    and later.history[..later.history.size - 1] == earlier.history
}

pub fn Sorter.new(
  take rules: Outline,
  take messages: List<Message>,
  take pins: Pins = Pins.new(),
) -> Sorter {
  claim result.current.outline == rules
  claim result.current.messages.map(sample => sample.value) == messages
  claim result.previous == result.current and result.pins.value == pins and result.pending is none
  claim result.history.is_empty()

  current = Frozen.of(Replay.new(rules, messages.map(sample => Frozen.of(sample))))
  Sorter { current, previous: current, pins: Frozen.of(pins) }
}

// The folder that the message at `index` is pinned to.
pub fn Sorter.pinned_to(self, index: Size) -> Str? {
  @pins.folder_of(@current.messages[index].value)
}

pub fn Sorter.is_pinned(self, index: Size) -> Bool { @pinned_to(index) is not none }

pub fn Sorter.is_misfiled(self, index: Size) -> Bool { @current.is_misfiled(@pins.value, index) }

pub fn Sorter.misfiled(self) -> List<Size> { @current.misfiled(@pins.value) }

// Pins the message at `index` to its present folder, or unpins it.
pub fn Sorter.toggle_pin(edit self, index: Size) {
  require index < @current.messages.size

  claim @is_pinned(index) != (old self).is_pinned(index)
  claim if @is_pinned(index) { @pinned_to(index) == @current.routes[index].folder }
  claim keeps_other_pins(old self, self, index)
  claim @current == (old self).current

  if not @is_pinned(index) { return @pin(index, @current.routes[index].folder) }
  sample = @current.messages[index].value
  @pins.edit_value(all => all.remove(sample))
}

// Pins the message at `index` to `folder`, in place of any pin that it has.
pub fn Sorter.pin(edit self, index: Size, folder: Str) {
  require index < @current.messages.size

  claim @pinned_to(index) == folder and keeps_other_pins(old self, self, index)
  claim @current == (old self).current

  sample = @current.messages[index].value
  @pins.edit_value(all => all.put(sample, folder))
}

// No pin is added, changed or lost, unless it covers the message at `index`.
spec fn keeps_other_pins(before: Sorter, after: Sorter, index: Int) -> Bool {
  0 <= index < before.current.messages.size and every key: pins.Key {
    key == key_of(before.current.messages[index].value)
      or after.pins.by_key.get(key) == before.pins.by_key.get(key)
  }
}

pub fn Sorter.move(edit self, at: Size, direction: Direction) -> Outcome {
  require at < @current.outline.entries.size

  claim if result is :moved(now_at) {
    (old self).current.outline.moved(at, direction) is some(moved)
      and @current.outline == moved.outline
      and now_at == moved.at
      and @previous == (old self).current
      and @pending is none
      and is_one_move_on(old self, self)
  } else {
    @current == (old self).current
      and @previous == (old self).previous
      and @history == (old self).history
  }

  // A possible move is held back only if it would refile a pinned message.
  claim (result is :nowhere_to_go) == ((old self).current.outline.moved(at, direction) is none)
  claim if result is :needs_confirmation {
    not @pins_at_stake().is_empty()
      and @pending is some(proposal)
      and (old self).current.outline.moved(at, direction) is some(moved)
      and proposal.replay.outline == moved.outline
      and proposal.at == moved.at
      and proposal.change == :step(at)
  }

  moved = @current.outline.moved(at, direction) else return :nowhere_to_go
  @propose(moved, :step(at))
}

// Goes back to the order from before the last move.
pub fn Sorter.undo(edit self) -> Outcome {
  claim if result is :undone(at) {
    is_one_move_on(self, old self)
      and (old self).would_restore(@current.outline, at)
      and @previous == (old self).current
      and @pending is none
  } else {
    @current == (old self).current
      and @previous == (old self).previous
      and @history == (old self).history
  }

  // Any move can be undone, and that's held back only if it would refile a pinned message.
  claim result is not :moved(_)
  claim (result is :nowhere_to_go) == (old self).history.is_empty()
  claim if result is :needs_confirmation {
    not @pins_at_stake().is_empty() and @pending is some(proposal) and proposal.change is :undo
  }

  last = @history.last() else return :nowhere_to_go
  @propose(last.value, :undo)
}

// Adopts the order at once, unless that would refile a pinned message.
fn Sorter.propose(edit self, take moved: Placement, change: Change) -> Outcome {
  proved require has_same_rules(moved.outline, @current.outline)
  proved require if change is :undo { @would_restore(moved.outline, moved.at) }

  replay = Frozen.of(Replay.new(moved.outline, @current.messages))
  @pending = Proposal { replay, at: moved.at, change }
  if not @pins_at_stake().is_empty() { return :needs_confirmation }
  @confirm()
}

// Makes the best fix for the message at `index` the pending move, or fails with why there's none.
pub fn Sorter.offer_fix(edit self, index: Size) {
  require index < @current.messages.size

  claim @current == (old self).current and @previous == (old self).previous
  claim if succeeds { @pending is some(proposal) and proposal.change is :fix(_, _) }

  @pending = fix.find(@current.value, @pins.value, index)
}

// The pinned messages whose folders the pending move would change.
pub fn Sorter.pins_at_stake(self) -> List<Size> {
  claim every index: Size {
    result.has(index)
      == (@pending is some(proposal)
        and index < @current.routes.size
        and @is_pinned(index)
        and proposal.replay.routes[index].folder != @current.routes[index].folder)
  }

  proposal = @pending else return []
  refiled(@current.value, proposal.replay.value).filter(index => @is_pinned(index))
}

// Makes the pending move or undo.
pub fn Sorter.confirm(edit self) -> Outcome {
  claim @pending is none
  claim match (old self).pending {
    some(proposal) => @current == proposal.replay
      and result
        == (if proposal.change is :undo { :undone(proposal.at) } else { :moved(proposal.at) })
      and @previous == (old self).current
    none => @current == (old self).current
  }

  claim match (old self).pending {
    some(proposal) if proposal.change is :undo => is_one_move_on(self, old self)
    some(_) => is_one_move_on(old self, self)
    none => @history == (old self).history
  }

  proposal = @pending.take() else return :nowhere_to_go
  @previous = replace(edit @current, proposal.replay)
  match proposal.change {
    :step(from) | :fix(from, _) => {
      @history.push(Frozen.of(Placement { outline: @previous.outline, at: from }))
      :moved(proposal.at)
    }
    :undo => {
      _ = @history.pop()
      :undone(proposal.at)
    }
  }
}

pub fn Sorter.cancel(edit self) {
  claim @pending is none and @current == (old self).current

  @pending = none
}

// The messages that two orders file differently.
pub fn refiled(before: Replay, after: Replay) -> List<Size> {
  require before.routes.size == after.routes.size

  claim every index: Size {
    result.has(index)
      == (index < before.routes.size and before.routes[index].folder != after.routes[index].folder)
  }

  var indexes = List<Size>()
  for index, was in before.routes {
    if was.folder != after.routes[index].folder { indexes.push(index) }
  }

  indexes
}
