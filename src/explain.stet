// Puts routes and tallies into words.
import ./message { Message }
import ./report
import ./sorter { Replay }

pub fn title(sample: Message) -> Text {
  if sample.subject.is_empty() { "(no subject)" } else { sample.subject }
}

// The rules that fired on a message, in order.
pub fn short_route(replay: Replay, index: Size) -> Text {
  var names = List<Text>()
  for turn, entry in replay.outline.entries {
    if report.fires(replay.outline.entries, replay.routes[index], turn) {
      names.push(entry.rule.name)
    }
  }

  if names.is_empty() { "(no rule)" } else { names.join(" › ") }
}

// How many of the samples the rule at `turn` took from later rules.
pub fn stolen_count(replay: Replay, turn: Size) -> Size {
  var stolen = Set<Size>()
  for tally in replay.tallies {
    if tally.stolen_by.get(turn) is some(indexes) { stolen.extend(indexes) }
  }

  stolen.size
}

// How many of the samples earlier rules took from the rule at `turn`.
pub fn lost_count(replay: Replay, turn: Size) -> Size {
  var lost = Set<Size>()
  for _, indexes in replay.tallies[turn].stolen_by { lost.extend(indexes) }
  lost.size
}
