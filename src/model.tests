// Compares the sorter with a slow model that walks a tree of rules, and really stops at a stop.
import ./message { Message }
import ./outline { Direction }
import ./rules_file
import ./sorter { Sorter }

// There are few words, so that rules often compete.
type Word = red | blue
type Check = sender(Word) | subject(Word) | label(Word)
type Draft { checks: List<Check>, label: Word?, folder: Word?, stops: Bool, depth: u8 }
type Node { name: Text, draft: Draft, children: List<Node> = [] }
type Sample { sender: Word, subject: Word }
type Step = move(u8, Direction) | move_and_confirm(u8, Direction) | pin(u8)

const samples = [
  Sample { sender: :red, subject: :red },
  Sample { sender: :red, subject: :blue },
  Sample { sender: :blue, subject: :red },
  Sample { sender: :blue, subject: :blue },
]

type Walk {
  obeys_stops: Bool,
  labels: List<Word> = [],
  folder: Text = "Inbox",
  filer: Text? = none,
  stopper: Text? = none,
  fired: List<Text> = [],
  // Pairs of a thief and its victim.
  thefts: List<(Text, Text)> = [],
}

fn Walk.visit(edit self, nodes: [Node], sample: Sample) {
  for node in nodes {
    if @obeys_stops and @stopper is not none { return }
    draft = node.draft
    passes = draft.checks.all(check => match check {
      :sender(word) => sample.sender == word
      :subject(word) => sample.subject == word
      :label(word) => @labels.has(word)
    })

    if not passes { continue }

    if @stopper is some(thief) { @thefts.push((thief, node.name)) }
    if draft.folder is not none and @filer is some(thief) {
      _ = @thefts.push_unique((thief, node.name))
    }

    did_file = draft.folder is not none and @filer is none and @stopper is none
    if did_file and draft.folder is some(word) { (@folder, @filer) = (word.name, node.name) }
    if draft.label is some(word) { @labels.push(word) }
    if draft.stops and @stopper is none { @stopper = node.name }
    if did_file or draft.folder is none or draft.stops or draft.label is not none {
      @fired.push(node.name)
    }

    @visit(node.children, sample)
  }
}

fn add_node(edit nodes: List<Node>, take node: Node, depth: Int) {
  if depth == 0 {
    nodes.push(node)
  } else {
    add_node(edit nodes[nodes.size - 1].children, node, depth - 1)
  }
}

fn written(drafts: [Draft]) -> Text {
  var text = "", depth = -1
  for number, draft in drafts {
    depth = Int(draft.depth) % (depth + 2)
    tests = draft.checks.map(check => match check {
      :sender(word) => "sender is {word.name}@x.example"
      :subject(word) => "subject contains {word.name}"
      :label(word) => "label is {word.name}"
    })

    var actions = List<Text>()
    if draft.label is some(word) { actions.push("label {word.name}") }
    if draft.folder is some(word) { actions.push("file {word.name}") }
    if draft.stops { actions.push("stop") }

    // Every sender has an @, which gives a rule with no checks something to test.
    text.add("  ".repeat(depth) + "{number}: if sender contains @")
    for test in tests { text.add(" and {test}") }
    text.add(if actions.is_empty() { "\n" } else { " then {actions.join(", ")}\n" })
  }

  text
}

fn expect_agreement(desk: Sorter, drafts: [Draft]) {
  entries = desk.current.outline.entries
  var tree = List<Node>()
  for entry in entries {
    number = entry.rule.name.to_int() else panic("the rules are named by number")
    add_node(edit tree, Node { name: entry.rule.name, draft: drafts[number] }, entry.depth)
  }

  var fired = List<Text>(), thefts = Set<(Text, Text, Int)>()
  for index, sample in samples {
    var real = Walk { obeys_stops: true }, unstopped = Walk { obeys_stops: false }
    real.visit(tree, sample)
    unstopped.visit(tree, sample)
    expect desk.current.routes[index].folder == real.folder
    fired.extend(real.fired)
    for (thief, victim) in unstopped.thefts { _ = thefts.add((thief, victim, index)) }
  }

  var reported = Set<(Text, Text, Int)>()
  for turn, tally in desk.current.tallies {
    name = entries[turn].rule.name
    expect tally.fired == fired.count(each => each == name)
    for thief, indexes in tally.stolen_by {
      for index in indexes { expect reported.add((entries[thief].rule.name, name, index)) }
    }
  }

  expect reported == thefts
}

test "folders, counts and thefts agree with the model after any moves" (
  first: Draft,
  others: List<Draft>,
  steps: List<Step>,
) {
  var drafts: List<Draft> = [first]
  drafts.extend(others.first_items(11))
  for edit draft in drafts { draft.checks.truncate(draft.checks.size % 3) }
  messages =
    samples.map(sample => Message.new("{sample.sender.name}@x.example", sample.subject.name))
  var desk = Sorter.new(rules_file.parse(written(drafts)).0, messages)
  expect_agreement(desk, drafts)

  for step in steps.first_items(20) {
    match step {
      :pin(choice) => desk.toggle_pin(Int(choice) % samples.size)
      :move(choice, direction) => _ = desk.move(Int(choice) % drafts.size, direction)
      :move_and_confirm(choice, direction) => {
        if desk.move(Int(choice) % drafts.size, direction) is :needs_confirmation {
          _ = desk.confirm()
        }
      }
    }

    expect_agreement(desk, drafts)
  }
}
