// Puts routes and tallies into words.
import ./late_labels
import ./message { Message }
import ./pins { Pins, key_of }
import ./report
import ./route { Route }
import ./sorter { Replay }

pub type Tone = heading | plain | muted | theft | warning
pub data Line { text: Text, tone: Tone = :plain }

fn name(replay: Replay, turn: Size) -> Str { replay.outline.entries[turn].rule.name }

pub fn message_count(count: Int) -> Text { count.with_noun("message", "messages") }

pub fn pinned_count(count: Int) -> Text { count.with_noun("pinned message", "pinned messages") }

pub fn title(sample: Message) -> Text { subject_title(sample.subject) }

fn subject_title(subject: Str) -> Text {
  if subject.is_empty() { "(no subject)" } else { subject }
}

// The rules that fired on a message, in order.
pub fn short_route(replay: Replay, index: Size) -> Text {
  var names = List<Text>()
  for turn, entry in replay.outline.entries {
    if report.fires(replay.outline.entries, replay.routes[index], turn) {
      names.push(entry.rule.name)
    }
  }

  if names.is_empty() { "(no rule)" } else { names.join(" › ") }
}

// The samples that the rule at `turn` took from later rules.
pub fn stolen(replay: Replay, turn: Size) -> Set<Size> {
  claim every index: Size {
    result.has(index)
      == any victim in 0..replay.tallies.size { is_theft(replay, index, turn, victim) }
  }

  var taken = Set<Size>()
  for done, tally in replay.tallies {
    invariant every index: Size {
      taken.has(index) == any victim in 0..done { is_theft(replay, index, turn, victim) }
    }

    if tally.stolen_by.get(turn) is some(indexes) { taken.extend(indexes) }
  }

  taken
}

// The samples that earlier rules took from the rule at `turn`.
pub fn lost(replay: Replay, turn: Size) -> Set<Size> {
  claim every index: Size {
    result.has(index) == any thief in 0..turn { is_theft(replay, index, thief, turn) }
  }

  stolen_by = replay.tallies[turn].stolen_by
  prove every thief: Size {
    every index: Size {
      (stolen_by.get(thief) else []).has(index) == is_theft(replay, index, thief, turn)
    }
  }

  var taken = Set<Size>()
  for _, indexes in stolen_by {
    invariant every index: Size {
      taken.has(index) == any thief in 0..turn {
        not _rest.has(thief) and is_theft(replay, index, thief, turn)
      }
    }

    taken.extend(indexes)
  }

  taken
}

pub spec fn is_theft(replay: Replay, index: Size, thief: Int, victim: Int) -> Bool {
  index < replay.routes.size
    and report.steals(replay.outline.entries, replay.routes[index], thief, victim)
}

// Every turn that matters to one message, and the folder that it ends in.
pub fn about_message(replay: Replay, pins: Pins, index: Size) -> List<Line> {
  sample = replay.messages[index].value
  taken = replay.routes[index]
  sender = if sample.sender.is_empty() { "(no sender)" } else { "From {sample.sender}" }
  var lines: List<Line> = [
    Line { text: title(sample), tone: :heading },
    Line { text: sender, tone: :muted },
  ]

  if pins.folder_of(sample) is some(folder) {
    lines.push(
      if replay.is_misfiled(pins, index) {
        Line { text: "Misfiled: it's pinned to {folder}", tone: :warning }
      } else {
        Line { text: "Pinned to {folder}" }
      }
    )
  }

  for turn in 0..taken.matched.size {
    if taken.matched[turn] {
      lines.push(about_match(replay, taken, turn))
    } else {
      for late in late_labels.find(replay.outline, turn, sample, taken) {
        adder = name(replay, late.added_by)
        text = "✗ {name(replay, turn)}: label {late.label} comes later, from {adder}"
        lines.push(Line { text, tone: :theft })
      }
    }
  }

  verb = if taken.filed_by is none { "Stays" } else { "Filed" }
  lines.push(Line { text: "{verb} in {taken.folder}", tone: :heading })
  lines
}

fn about_match(replay: Replay, taken: Route, turn: Size) -> Line {
  entries = replay.outline.entries
  rule = entries[turn].rule
  if report.stopper(taken, turn) is some(thief) {
    return Line { text: "✗ {rule.name}: already stopped by {name(replay, thief)}", tone: :theft }
  }

  thief = report.filer(entries, taken, turn)
  var deeds = rule.labels.map(label => "label {label}")
  if thief is none and rule.folder is some(folder) { deeds.push("file {folder}") }
  if rule.stops { deeds.push("stop") }
  done: Text = if deeds.is_empty() { "passes the test" } else { deeds.join(", ") }
  first = thief else return Line { text: "✓ {rule.name}: {done}" }

  too_late = "already filed by {name(replay, first)}"
  text = if report.fires(entries, taken, turn) {
    "✓ {rule.name}: {done} ({too_late})"
  } else {
    "✗ {rule.name}: {too_late}"
  }

  Line { text, tone: :theft }
}

pub fn about_rule(replay: Replay, turn: Size) -> List<Line> {
  rule = replay.outline.entries[turn].rule
  tally = replay.tallies[turn]
  var lines: List<Line> = [
    Line { text: rule.name, tone: :heading },
    Line { text: rule.wording, tone: :muted },
  ]
  lines.push(
    if tally.is_unused() {
      Line { text: "Unused on these samples", tone: :warning }
    } else {
      Line { text: "Fires on {tally.fired} of {message_count(replay.routes.size)}" }
    }
  )

  lines.append(about_misses(replay, turn))
  for victim, other in replay.tallies {
    if other.stolen_by.get(turn) is some(indexes) {
      text = "Steals from {name(replay, victim)}: {examples(replay, indexes)}"
      lines.push(Line { text, tone: :theft })
    }
  }

  lines
}

// Why a rule doesn't get more messages.
fn about_misses(replay: Replay, turn: Size) -> List<Line> {
  tally = replay.tallies[turn]
  var lines = tally.stolen_by.keys().sorted().map(thief => Line {
    text: "Intercepted by {name(replay, thief)}: {examples(replay, tally.stolen_by[thief])}",
    tone: :theft,
  })

  for late, count in replay.late[turn] {
    adder = name(replay, late.added_by)
    text = "Label {late.label} comes later, from {adder}: {message_count(count)}"
    lines.push(Line { text, tone: :theft })
  }

  if lines.is_empty() and tally.is_unused() {
    is_nested = replay.outline.entries[turn].depth > 0
    tests = if is_nested { "its tests and the shared ones" } else { "its tests" }
    lines.push(Line { text: "No sample passes {tests}" })
  }

  lines
}

fn examples(replay: Replay, indexes: [Size]) -> Text {
  first = title(replay.messages[indexes[0]].value)
  if indexes.size == 1 { "“{first}”" } else { "“{first}” and {indexes.size - 1} more" }
}

// Any misfiled samples, every unused rule, every theft, and any pins that cover no sample.
pub fn about_all(replay: Replay, pins: Pins) -> List<Line> {
  var unused = List<Line>(), thefts = List<Line>()
  for turn, tally in replay.tallies {
    if tally.is_unused() {
      unused.push(Line { text: name(replay, turn), tone: :warning })
      for line in about_misses(replay, turn) { unused.push(Line { text: "  {line.text}" }) }
    }

    for thief in tally.stolen_by.keys().sorted() {
      which = examples(replay, tally.stolen_by[thief])
      thefts.push(Line { text: "{name(replay, thief)} steals from {name(replay, turn)}: {which}" })
    }
  }

  misfiled = about_misfiled(replay, pins)
  var sections = List<List<Line>>()
  if not misfiled.is_empty() { sections.push(section("Misfiled messages", misfiled)) }
  sections.push(section("Unused on these samples", unused))
  sections.push(section("Stolen messages", thefts))
  idle = about_idle_pins(replay, pins)
  if not idle.is_empty() { sections.push(section("Pins that cover no sample", idle)) }
  sections.join([Line { text: "" }])
}

fn about_misfiled(replay: Replay, pins: Pins) -> List<Line> {
  replay.misfiled(pins).map(index => {
    sample = replay.messages[index].value
    wanted = pins.folder_of(sample) else panic("a misfiled sample has a pin")
    Line { text: "“{title(sample)}” is in {replay.routes[index].folder}, but pinned to {wanted}" }
  })
}

fn about_idle_pins(replay: Replay, pins: Pins) -> List<Line> {
  if pins.by_key.is_empty() { return [] }
  keys = Set.of(replay.messages.map(sample => key_of(sample.value)))
  pins.by_key.filter_map((key, pin) => {
    if keys.has(key) { return none }
    sender = if pin.sender.is_empty() { "(no sender)" } else { "from {pin.sender}" }
    Line { text: "“{subject_title(pin.subject)}” {sender}, pinned to {pin.folder}" }
  })
}

fn section(heading: Str, take lines: List<Line>) -> List<Line> {
  if lines.is_empty() { lines.push(Line { text: "None", tone: :muted }) }
  lines.insert(0, Line { text: heading, tone: :heading })
  lines
}
