// Which rules fire on the samples, and which steal messages from which.
import ./outline { Entry }
import ./route { Route }

// What became of one rule. Rules and messages are known by their positions.
pub data Tally {
  fired: Size = 0,
  // The messages that each earlier rule took from this one.
  stolen_by: Map<Size, List<Size>> = Map(),
}

pub fn Tally.is_unused(self) -> Bool { @fired == 0 }

// The earlier rule that had stopped the message, if the rule at `turn` would have matched it.
pub fn stopper(taken: Route, turn: Size) -> Size? {
  if taken.matched[turn] and taken.stopped_by is some(stop) and stop < turn { stop } else { none }
}

// The earlier rule that had filed the message, if the rule at `turn` would have filed it.
pub fn filer(entries: [Entry], taken: Route, turn: Size) -> Size? {
  if not taken.matched[turn] or entries[turn].rule.folder is none { return none }
  if taken.filed_by is some(first) and first < turn { first } else { none }
}

// A rule fires when it matches a message in time to do something with it.
pub fn fires(entries: [Entry], taken: Route, turn: Size) -> Bool {
  require turn < entries.size

  claim if result {
    taken.matched[turn] and every stop in 0..turn { taken.stopped_by != stop }
  }

  // Losing the folder to an earlier rule silences only a rule that does nothing else.
  claim if taken.matched[turn] and every stop in 0..turn { taken.stopped_by != stop } {
    result
      == not (taken.filed_by is some(first)
        and first < turn
        and entries[turn].rule.folder is not none
        and entries[turn].rule.labels.is_empty()
        and not entries[turn].rule.stops)
  }

  // A rule never misses a message that it matches without a rule to blame.
  claim if taken.matched[turn] and not result {
    (taken.stopped_by is some(stop) and steals(entries, taken, stop, turn))
      or (taken.filed_by is some(first) and steals(entries, taken, first, turn))
  }

  if not taken.matched[turn] or stopper(taken, turn) is not none { return false }
  rule = entries[turn].rule
  filer(entries, taken, turn) is none or rule.stops or not rule.labels.is_empty()
}

pub spec fn steals(entries: [Entry], taken: Route, thief: Int, victim: Int) -> Bool {
  0 <= thief < victim < min(entries.size, taken.matched.size)
    and taken.matched[victim]
    and (taken.stopped_by == thief
      or (taken.filed_by == thief and entries[victim].rule.folder is not none))
}

// Which of the first `end` messages the thief took from the victim, in order.
pub spec fn stolen(entries: [Entry], routes: [Route], thief: Int, victim: Int, end: Int) -> [Int] {
  range_list(0, end)
    .filter(index => index < routes.size and steals(entries, routes[index], thief, victim))
}

pub fn tally(entries: [Entry], routes: [Route], turn: Size) -> Tally {
  require turn < entries.size

  claim result.fired == routes.count(taken => fires(entries, taken, turn))
  claim every thief: Size {
    result.stolen_by.has(thief) == any taken in routes { steals(entries, taken, thief, turn) }
  }

  claim every thief: Size {
    (result.stolen_by.get(thief) else []) == stolen(entries, routes, thief, turn, routes.size)
  }

  claim result.is_unused() == every taken in routes { not fires(entries, taken, turn) }

  var stolen_by = Map<Size, List<Size>>()
  for index, taken in routes {
    invariant every thief: Size {
      stolen_by.has(thief) == any done in routes[..index] { steals(entries, done, thief, turn) }
    }

    invariant every thief: Size {
      (stolen_by.get(thief) else []) == stolen(entries, routes, thief, turn, index)
    }

    filed_by = filer(entries, taken, turn)
    if filed_by is some(thief) { stolen_by.get_or_insert(thief, []).push(index) }
    if stopper(taken, turn) is some(thief) and filed_by != thief {
      stolen_by.get_or_insert(thief, []).push(index)
    }
  }

  Tally { fired: routes.count(taken => fires(entries, taken, turn)), stolen_by }
}
