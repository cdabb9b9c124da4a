// What stays true during a search.
part of fix

// Any candidate files the message in its pin's folder.
spec fn is_promising(now: Replay, pins: Pins, index: Size, best: Candidate?) -> Bool {
  if best is some(found) {
    found.from < now.outline.entries.size
      and index < now.messages.size
      and if now.outline.slide(found.from, found.direction) returns orders {
        orders.get(found.step) is some(moved)
          and if reaches_pin(now, pins, moved.outline, index) returns does { does }
      }
  }
}

// The sweep asks where the sample at `index` ends up.
spec fn follows(sweep: Sweep, now: Replay, index: Size) -> Bool {
  index < now.messages.size
    and sweep.rules == now.outline
    and sweep.sample == now.messages[index].value
}

spec fn are_kinds(kinds: [Kind], now: Replay, pins: Pins) -> Bool {
  every kind in kinds {
    follows(kind.sweep, now, kind.first)
      and kind.sweep.folder == now.routes[kind.first].folder
      and kind.is_protected == (pins.folder_of(kind.sweep.sample) == kind.sweep.folder)
  }
}

// There's an effect for each step, and it's a miss just where the message doesn't reach its folder.
spec fn misses_unless(effects: [Effect], reached: [Bool]) -> Bool {
  effects.size == reached.size
    and every step, effect in effects { (effect is :misses) == not reached[step] }
}

// Each step that's said to misfile a sample does.
spec fn Search.blames_fairly(self, effects: [Effect], orders: [Placement]) -> Bool {
  every step, moved in orders {
    if effects.get(step) is some(:misfiles) { not keeps_pins(@now, @pins, moved.outline) }
  }
}
