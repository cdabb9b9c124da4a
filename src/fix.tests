import ./message { Message }
import ./rules_file
import ./sketch { sketch_of }

// Looks for a fix for the first subject, and returns the order after it. Each pin is to the folder
// at the same position, and "" is no pin.
fn fixed(rules: [Str], subjects: [Str], folders: [Str]) -> Text {
  samples = subjects.map(subject => Frozen.of(Message.new("ann", subject)))
  var pins = Pins.new()
  for index, folder in folders {
    if folder != "" { pins.put(samples[index].value, folder) }
  }

  fix = find(Replay.new(rules_file.parse(rules.join("\n")).0, samples), pins, 0)
  order = sketch_of(fix.replay.outline)
  :fix(_, direction) = fix.change else panic("it's a fix")
  "{order.words().list()[fix.at]} {direction}: {order}"
}

const a = "A: if subject contains a then file A"
const b = "B: if subject contains b then file B"
const c = "C: if subject contains c then file C"
const d = "D: if subject contains d then file D"

test "only a misfiled message has a fix" {
  expect fixed([a, b], ["ab"], [""]) fails :not_misfiled
  expect fixed([a, b], ["ab"], ["A"]) fails :not_misfiled
}

test "the fix that refiles the fewest samples is offered, however far it goes" {
  expect fixed([a, b, c], ["ac", "bc"], ["C"]) == "A down: B C A"
  expect fixed([a, b, c], ["ac", "ab"], ["C"]) == "C up: C A B"
}

test "ties go to the fewest places, then to upward, then to the higher rule" {
  tag = "Tag: label x"
  tested = "X: if label is x then file X"
  expect fixed([tested, b, tag, c], ["z"], ["X"]) == "Tag up: Tag X B C"
  expect fixed(
    [tag, "Y: if label is x then label y", "Z: if label is y then file Z", a],
    ["a"],
    ["A"],
  ) == "Y up: Y Tag Z A"
  expect fixed([a, b, "Halt: stop", c], ["ab"], ["Inbox"]) == "Halt up: Halt A B C"
  expect fixed([b, c, "Halt: stop", a], ["a", "bc"], ["A"]) == "A up: B C A Halt"
}

test "a rule takes those under it along, and never leaves its shared test" {
  shared = "S: if subject contains s"
  expect fixed([a, shared, "  {b}", "  {c}"], ["sac"], ["C"]) == "S up: S .B .C A"
  expect fixed([a, shared, "  {b}", "  {c}"], ["sabc"], ["C"]) fails :no_move
}

test "only the final order counts" {
  // On its way up, S takes the second sample from B, until it has passed the label that X needs.
  tag = "Tag: if subject contains b then label x"
  (shared, tested) = ("S: if subject contains s", "  X: if label is x then file X")
  expect fixed([a, tag, b, shared, tested, "  {d}"], ["sad", "sb", "ab"], ["D", "B", "A"])
    == "S up: S .X .D A Tag B"
}

test "a sample that's in its pin's folder is in the way, and one that's already misfiled isn't" {
  expect fixed([a, b], ["ab", "ba"], ["B", "A"]) fails :pins_in_the_way
  expect fixed([a, b], ["ab", "ba"], ["B", "Gone"]) == "B up: B A"
  expect fixed([a, b, c], ["ac", "bc", "ab", "ba"], ["C", "B"]) == "A down: B C A"
}
