// Compares the sorter with a slow model that walks a tree of rules, and really stops at a stop.
import ./batch { Batch }
import ./explain
import ./fix
import ./message { Message }
import ./outline { Direction }
import ./rules_file
import ./screen { Screen, down, home }
import ./sorter { Sorter }

// There are few words, so that rules often compete.
type Word = red | blue
type Check = sender(Word) | subject(Word) | label(Word)
type Draft { checks: List<Check>, label: Word?, folder: Word?, stops: Bool, depth: u8 }
type Node { name: Text, draft: Draft, children: List<Node> = [] }
type Sample { sender: Word, subject: Word }
type Step = move(u8, Direction) | move_and_confirm(u8, Direction) | pin(u8) | undo(agrees: Bool)

const samples = [
  Sample { sender: :red, subject: :red },
  Sample { sender: :red, subject: :blue },
  Sample { sender: :blue, subject: :red },
  Sample { sender: :blue, subject: :blue },
]

type Walk {
  obeys_stops: Bool,
  labels: List<Word> = [],
  folder: Text = "Inbox",
  filer: Text? = none,
  stopper: Text? = none,
  fired: List<Text> = [],
  // Pairs of a thief and its victim.
  thefts: List<(Text, Text)> = [],
  // The first rule that added each label.
  adders: Map<Word, Text> = Map(),
}

fn Check.passes(self, sample: Sample, labels: [Word]) -> Bool {
  match self {
    :sender(word) => sample.sender == word
    :subject(word) => sample.subject == word
    :label(word) => labels.has(word)
  }
}

fn Walk.visit(edit self, nodes: [Node], sample: Sample) {
  for node in nodes {
    if @obeys_stops and @stopper is not none { return }
    draft = node.draft
    if not draft.checks.all(check => check.passes(sample, @labels)) { continue }

    if @stopper is some(thief) { @thefts.push((thief, node.name)) }
    if draft.folder is not none and @filer is some(thief) {
      _ = @thefts.push_unique((thief, node.name))
    }

    did_file = draft.folder is not none and @filer is none and @stopper is none
    if did_file and draft.folder is some(word) { (@folder, @filer) = (word.name, node.name) }
    if draft.label is some(word) and not @labels.has(word) {
      @labels.push(word)
      @adders[word] = node.name
    }

    if draft.stops and @stopper is none { @stopper = node.name }
    if did_file or draft.folder is none or draft.stops or draft.label is not none {
      @fired.push(node.name)
    }

    @visit(node.children, sample)
  }
}

// A rule, a label that came too late for it, and the rule that added that label.
type Late = (Text, Text, Text)

// Goes over the tree again, knowing every label that the message got. `had_turn` lists the rules so
// far, and `missed` the labels that came too late for the shared tests above `nodes`.
fn Walk.late(
  self,
  nodes: [Node],
  sample: Sample,
  missed: [Word],
  edit had_turn: List<Text>,
) -> List<Late> {
  var late = List<Late>()
  for node in nodes {
    var missing = copy missed
    for check in node.draft.checks {
      if check is :label(word) and @labels.has(word) and not had_turn.has(@adders[word]) {
        _ = missing.push_unique(word)
      }
    }

    had_turn.push(node.name)
    below = @late(node.children, sample, missing, edit had_turn)
    if node.draft.checks.all(check => check.passes(sample, @labels)) {
      for word in missing { late.push((node.name, word.name, @adders[word])) }
      late.append(below)
    }
  }

  late
}

// What the model expects of one sample.
type Fate { folder: Text, fired: List<Text>, thefts: List<(Text, Text)>, late: List<Late> }

fn fates(tree: [Node]) -> List<Fate> {
  samples.map(sample => {
    var real = Walk { obeys_stops: true }, unstopped = Walk { obeys_stops: false }
    real.visit(tree, sample)
    unstopped.visit(tree, sample)
    var had_turn = List<Text>()
    late = unstopped.late(tree, sample, [], edit had_turn)
    Fate { folder: real.folder, fired: real.fired, thefts: unstopped.thefts, late }
  })
}

fn add_node(edit nodes: List<Node>, take node: Node, depth: Int) {
  if depth == 0 {
    nodes.push(node)
  } else {
    add_node(edit nodes[nodes.size - 1].children, node, depth - 1)
  }
}

fn written(drafts: [Draft]) -> Text {
  var text = "", depth = -1
  for number, draft in drafts {
    depth = Int(draft.depth) % (depth + 2)
    tests = draft.checks.map(check => match check {
      :sender(word) => "sender is {word.name}@x.example"
      :subject(word) => "subject contains {word.name}"
      :label(word) => "label is {word.name}"
    })

    var actions = List<Text>()
    if draft.label is some(word) { actions.push("label {word.name}") }
    if draft.folder is some(word) { actions.push("file {word.name}") }
    if draft.stops { actions.push("stop") }

    // Every sender has an @, which gives a rule with no checks something to test.
    text.add("  ".repeat(depth) + "{number}: if sender contains @")
    for test in tests { text.add(" and {test}") }
    text.add(if actions.is_empty() { "\n" } else { " then {actions.join(", ")}\n" })
  }

  text
}

// Long lists of checks would hardly ever pass.
fn trimmed(first: Draft, others: [Draft]) -> List<Draft> {
  var drafts: List<Draft> = [first]
  drafts.extend(others.first_items(11))
  for edit draft in drafts { draft.checks.truncate(draft.checks.size % 3) }
  drafts
}

fn start(drafts: [Draft], mail: [Sample] = samples) -> Sorter {
  messages = mail.map(sample => Message.new("{sample.sender.name}@x.example", sample.subject.name))
  Sorter.new(rules_file.parse(written(drafts)).0, messages)
}

fn tree_of(sorter: Sorter, drafts: [Draft]) -> List<Node> {
  var tree = List<Node>()
  for entry in sorter.current.outline.entries {
    number = entry.rule.name.to_int() else panic("the rules are named by number")
    add_node(edit tree, Node { name: entry.rule.name, draft: drafts[number] }, entry.depth)
  }

  tree
}

fn expect_agreement(sorter: Sorter, drafts: [Draft]) {
  entries = sorter.current.outline.entries
  var fired = List<Text>(), thefts = Set<(Text, Text, Int)>(), late = Map<Late, Int>()
  for index, fate in fates(tree_of(sorter, drafts)) {
    expect sorter.current.routes[index].folder == fate.folder
    fired.extend(fate.fired)
    for (thief, victim) in fate.thefts { _ = thefts.add((thief, victim, index)) }
    for each in fate.late { late.increment(each) }

    told =
      explain.about_message(sorter.current.value, sorter.pins.value, index).map(line => line.text)
    expect told.filter(line => line.contains("comes later")).sorted()
      == fate.late
        .map(((rule, label, by)) => "✗ {rule}: label {label} comes later, from {by}")
        .sorted()
  }

  var reported = Set<(Text, Text, Int)>(), reported_late = Map<Late, Int>()
  for turn, tally in sorter.current.tallies {
    name = entries[turn].rule.name
    expect tally.fired == fired.count(each => each == name)
    for thief, indexes in tally.stolen_by {
      for index in indexes { expect reported.add((entries[thief].rule.name, name, index)) }
    }

    for found, count in sorter.current.late[turn] {
      reported_late[(name, found.label, entries[found.added_by].rule.name)] = count
    }
  }

  expect reported == thefts
  expect reported_late == late
  expect_report(sorter, tree_of(sorter, drafts))
}

// The report and each rule's details name the unused rules, the thieves and the right messages.
fn expect_report(sorter: Sorter, tree: [Node]) {
  all = fates(tree)
  names = indented_names(tree).map(name => Text(name.trim()))
  var unused = List<Text>(), thefts = List<Text>()
  for turn, victim in names {
    var blamed = List<Text>()
    for thief in names {
      taken = [0, 1, 2, 3].filter(index => all[index].thefts.has((thief, victim)))
      first = taken.first() else continue
      more: Text = if taken.size == 1 { "" } else { " and {taken.size - 1} more" }
      blamed.push("Intercepted by {thief}: “{samples[first].subject.name}”{more}")
      thefts.push("{thief} steals from {victim}: “{samples[first].subject.name}”{more}")
    }

    is_unused = not all.any(fate => fate.fired.has(victim))
    if is_unused { unused.append([victim] + blamed.map(line => "  {line}")) }
    details = explain.about_rule(sorter.current.value, turn).map(line => line.text)
    expect details.has("Unused on these samples") == is_unused
    expect details.filter(line => line.starts_with("Intercepted")) == blamed
  }

  lines = explain.about_all(sorter.current.value, sorter.pins.value).map(line => line.text)
  expect lines.filter(line => names.has(line) or line.starts_with("  Intercepted")) == unused
  expect lines.filter(line => line.contains("steals from")) == thefts
}

test "folders, counts, thefts and late labels agree with the model after any moves" (
  first: Draft,
  others: List<Draft>,
  steps: List<Step>,
) {
  drafts = trimmed(first, others)
  var sorter = start(drafts)
  expect_agreement(sorter, drafts)

  for step in steps.first_items(27) {
    match step {
      :pin(choice) => sorter.toggle_pin(Int(choice) % samples.size)
      :move(choice, direction) => _ = sorter.move(Int(choice) % drafts.size, direction)
      :move_and_confirm(choice, direction) => {
        if sorter.move(Int(choice) % drafts.size, direction) is :needs_confirmation {
          _ = sorter.confirm()
        }
      }
      :undo(agrees) => if sorter.undo() is :needs_confirmation and agrees { _ = sorter.confirm() }
    }

    expect_agreement(sorter, drafts)
  }
}

// Drawn rules seldom nest this deep with tests that a sample can pass.
test "late labels agree with the model for every chain of four nested tests" {
  options: List<List<Check>> = [[], [:subject(:red)], [:label(:red)], [:label(:blue)]]
  var drafts = List<Draft>()
  for depth in 0..4 {
    checks = options[each(0..4)]
    drafts.push(Draft { checks, label: none, folder: none, stops: false, depth: u8(depth) })
  }

  tag = Draft { checks: [:sender(:red)], label: :red, folder: none, stops: false, depth: 0 }
  drafts.push(tag)
  drafts.insert(each(0, 5), Draft { ..tag, checks: [], label: :blue })
  expect_agreement(start(drafts), drafts)
}

// Returns false if the rule has nowhere to go.
fn move_in(edit nodes: List<Node>, name: Str, direction: Direction) -> Bool {
  if nodes.find_where(node => node.name == name) is some(at) {
    match direction {
      :up if at > 0 => nodes.swap(at - 1, at)
      :down if at + 1 < nodes.size => nodes.swap(at, at + 1)
      :inward if at > 0 => {
        node = nodes.remove(at)
        nodes[at - 1].children.push(node)
      }
      else => return false
    }

    return true
  }

  for at in 0..nodes.size {
    if direction is :outward
        and nodes[at].children.find_where(node => node.name == name) is some(child) {
      node = nodes[at].children.remove(child)
      nodes.insert(at + 1, node)
      return true
    }

    if move_in(edit nodes[at].children, name, direction) { return true }
  }

  false
}

fn indented_names(nodes: [Node]) -> List<Text> {
  nodes.flat_map(node => [node.name] + indented_names(node.children).map(name => "  {name}"))
}

// What the user should see, kept without looking at the program.
type Expected {
  tree: List<Node>,
  before_move: List<Node>,
  pins: Map<Int, Text> = Map(),
  // The name of each rule that has moved and not gone back, with the tree from before.
  to_undo: List<(Text, List<Node>)> = [],
}

fn Expected.rule_rows(self) -> List<Text> {
  all = fates(@tree)
  indented_names(@tree).map(indented => {
    name = indented.trim()
    fires = all.count(fate => fate.fired.has(name))
    steals = all.count(fate => fate.thefts.any(((thief, _)) => thief == name))
    loses = all.count(fate => fate.thefts.any(((_, victim)) => victim == name))
    "{indented}|{number_or(fires, "unused")}|{number_or(steals, "")}|{number_or(loses, "")}"
  })
}

fn number_or(count: Int, zero: Str) -> Text {
  if count == 0 { zero } else { "{count}" }
}

fn Expected.message_rows(self) -> List<Text> {
  (before, now) = (fates(@before_move), fates(@tree))
  List.filled_by(samples.size, index => {
    (was, fate) = (before[index].folder, now[index])
    route: Text = if fate.fired.is_empty() { "(no rule)" } else { fate.fired.join(" › ") }
    folder = if fate.folder == was { was } else { "{fate.folder} ← {was}" }
    mark = match @pins.get(index) {
      none => ""
      some(pin) => if pin == fate.folder { "●" } else { "✗" }
    }

    "{mark}|{samples[index].subject.name}|{route}|{folder}"
  })
}

fn Expected.title(self) -> Text {
  count = @message_rows().count(row => row.starts_with("✗"))
  if count == 0 { "Messages (4)" } else { "Messages (4), {count} misfiled" }
}

// The lines that the confirmation should have, before the order becomes `proposed`.
fn Expected.at_stake(self, proposed: [Node]) -> List<Text> {
  var lines = List<Text>()
  (before, after) = (fates(@tree), fates(proposed))
  for index, sample in samples {
    (was, now) = (before[index].folder, after[index].folder)
    if @pins.get(index) is some(pin) and was != now {
      lines.push("{sample.subject.name} {was} → {now} (pinned to {pin})")
    }
  }

  lines
}

table key_for(direction: Direction) -> Str {
  :up      => "K"
  :down    => "J"
  :inward  => "L"
  :outward => "H"
}

fn Expected.move(edit self, edit shown: Screen, choice: u8, direction: Direction, agrees: Bool) {
  names = indented_names(@tree)
  row = Int(choice) % names.size
  var proposed = copy @tree
  can_move = move_in(edit proposed, names[row].trim(), direction)
  keys = home + down.repeat(row) + key_for(direction)
  if @try_order(edit shown, keys, proposed, agrees) and can_move {
    @to_undo.push((names[row].trim(), @tree))
    @before_move = replace(edit @tree, proposed)
  }
}

fn Expected.undo(edit self, edit shown: Screen, agrees: Bool) {
  (name, earlier) = copy @to_undo.last() else {
    expect shown.press("u").contains("Nothing to undo.")
    return
  }

  if not @try_order(edit shown, home + "u", earlier, agrees) { return }
  @before_move = replace(edit @tree, earlier)
  _ = @to_undo.pop()
  effect: Text = match @message_rows().count(row => row.contains("←")) {
    0 => "No message"
    1 => "1 message"
    count => "{count} messages"
  }

  expect shown.press("").contains("Undid the move of {name}. {effect} changed folder.")
  expect indented_names(@tree)[shown.state.selected_rule].trim() == name
}

// Presses keys that should lead to `proposed`, and answers any question. False if that's declined.
fn Expected.try_order(self, edit shown: Screen, keys: Str, proposed: [Node], agrees: Bool) -> Bool {
  asked = shown.press(keys)
    .lines()
    .filter_map(line => line.split_text("│").first_where(cell => cell.contains("→")))
    .map(cell => Text(cell.trim()))
  expect asked == @at_stake(proposed)

  if not asked.is_empty() {
    _ = shown.press(if agrees { "y" } else { "n" })
  }

  asked.is_empty() or agrees
}

// The focus stays in the list of rules between steps.
fn expect_screens(drafts: [Draft], pins: [Bool; 4], steps: [Step]) {
  var shown = Screen.new(start(drafts), (160, 36))
  tree = tree_of(shown.state.sorter, drafts)
  var expected = Expected { tree, before_move: tree }
  first_pins = [u8(0), 1, 2, 3].filter(index => pins[index]).map(index => Step.pin(index))
  for step in first_pins + steps {
    match step {
      :pin(choice) => {
        index = Int(choice) % samples.size
        _ = shown.press("\t{home}{down.repeat(index)}\tp")
        if expected.pins.swap_remove(index) is none {
          expected.pins[index] = fates(expected.tree)[index].folder
        }
      }
      :move(choice, direction) => expected.move(edit shown, choice, direction, agrees: false)
      :move_and_confirm(choice, direction) =>
        expected.move(edit shown, choice, direction, agrees: true)
      :undo(agrees) => expected.undo(edit shown, agrees)
    }

    expect shown.rule_rows() == expected.rule_rows()
    expect shown.message_rows() == expected.message_rows()
    expect shown.press("").contains("╭ {expected.title()} ─")
  }
}

test "both lists and the confirmation show what the model does, after any keys" (
  first: Draft,
  others: List<Draft>,
  pins: [Bool; 4],
  steps: List<Step>,
) {
  expect_screens(trimmed(first, others), pins, steps.first_items(11))
}

// Drawn moves seldom refile several pinned messages at once.
test "the screen agrees with the model for each move and its undo among rules that compete, with all pinned" {
  filer = Draft { checks: [], label: none, folder: :red, stops: false, depth: 0 }
  drafts = [
    Draft { ..filer, checks: [:sender(:red)] },
    Draft { ..filer, checks: [:label(:red)], folder: :blue, stops: true },
    Draft { ..filer, checks: [:subject(:red)], folder: none, label: :red },
    Draft { ..filer, folder: :blue, depth: 1 },
    Draft { ..filer, checks: [:sender(:blue)], stops: true },
  ]
  (choice, direction) = (u8(each(0..5)), each(Direction.all))
  expect_screens(drafts, [true; 4], [
    :move(choice, direction),
    :move_and_confirm(choice, direction),
    :undo(agrees: false),
    :undo(agrees: true),
    :undo(agrees: true),
  ])
}

// Drawn steps seldom go back more than a move or two.
test "the screen agrees with the model all the way back from any steps" (
  first: Draft,
  others: List<Draft>,
  steps: List<Step>,
) {
  made = steps.first_items(6)
  undos = List.filled(made.size + 1, Step.undo(agrees: true))
  expect_screens(trimmed(first, others), [false; 4], made + undos)
}

test "a batch refiles the samples that the model does, after any moves" (
  first: Draft,
  others: List<Draft>,
  moves: List<(u8, Direction)>,
) {
  drafts = trimmed(first, others)

  // The samples fill more than two words of a set, and each kind ends at a different place.
  kinds = List.filled_by(150, index => index % (4 - index / 40))
  var sorter = start(drafts, kinds.map(kind => samples[kind]))
  (batch, before) = (Batch.new(sorter.current.value), fates(tree_of(sorter, drafts)))
  for (choice, direction) in moves.first_items(8) {
    _ = sorter.move(Int(choice) % drafts.size, direction)
    after = fates(tree_of(sorter, drafts))
    refiled = batch.refiled(sorter.current.outline.entries)
    expect List.filled_by(kinds.size, index => refiled.has(index))
      == kinds.map(kind => after[kind].folder != before[kind].folder)
  }
}

// Tries every run of K and of J on the tree. `kinds` says which of `samples` each message is, and
// `pins` has a folder for each of those that's pinned. Returns the order, or why there's none.
fn best_fix(tree: [Node], kinds: [Int], pins: Map<Int, Text>, target: Int) -> Text {
  before = fates(tree)
  wanted = pins.get(target) else return "not_misfiled"
  if before[target].folder == wanted { return "not_misfiled" }

  // These are listed in the order that settles ties.
  var fixes = List<(Int, Text)>(), excuse = "no_move"
  names = indented_names(tree).map(name => Text(name.trim()))
  for places in 1..names.size {
    for direction in [Direction.up, Direction.down] {
      for name in names {
        var moved = copy tree, made = 0
        while made < places and move_in(edit moved, name, direction) { made += 1 }
        if made < places { continue }
        after = fates(moved)
        if after[target].folder != wanted { continue }
        excuse = "pins_in_the_way"
        refiled = kinds.filter(kind => after[kind].folder != before[kind].folder)
        if refiled.any(kind => pins.get(kind) == before[kind].folder) { continue }
        fixes.push((refiled.size, "{name} {direction} {indented_names(moved)}"))
      }
    }
  }

  fixes.sort_by(found => found.0)
  if fixes.first() is some((_, best)) { best } else { excuse }
}

// Pins the first message to each folder in turn, and those in `held` to where they are.
fn expect_best_fixes(drafts: [Draft], kinds: [Int], held: [Bool; 4]) {
  var sorter = start(drafts, kinds.map(kind => samples[kind])), pins = Map<Int, Text>()
  tree = tree_of(sorter, drafts)
  for index, kind in kinds {
    if not held[kind] { continue }
    pins[kind] = fates(tree)[kind].folder
    sorter.pin(index, pins[kind])
  }

  for folder in ["Inbox", "red", "blue"] {
    pins[kinds[0]] = folder
    sorter.pin(0, folder)
    best = best_fix(tree, kinds, pins, kinds[0])

    // The first search uses sweeps, and the second a batch.
    expect offered_fix(sorter, drafts, max_kinds: 8) == best
    expect offered_fix(sorter, drafts, max_kinds: 0) == best
    expect_one_undo_of_a_fix(sorter)
  }
}

fn expect_one_undo_of_a_fix(before: Sorter) {
  var sorter = copy before
  sorter.offer_fix(0) catch _ { return }  // Whether there's a fix is compared above.
  :moved(at) = sorter.confirm() else panic("a fix was offered")
  moved = sorter.current.outline.entries[at].rule

  // The fix refiled a pinned message, so its undo does too.
  expect sorter.undo() is :needs_confirmation
  expect sorter.confirm() is :undone(back) and sorter.current.outline.entries[back].rule == moved
  expect sorter.current == before.current and sorter.pins == before.pins
  expect sorter.undo() is :nowhere_to_go
}

fn offered_fix(sorter: Sorter, drafts: [Draft], max_kinds: Size) -> Text {
  found = fix.find(sorter.current.value, sorter.pins.value, 0, max_kinds) catch e { return "{e}" }
  order = Sorter.new(found.replay.outline, [])
  name = found.replay.outline.entries[found.at].rule.name
  :fix(_, direction) = found.change else panic("a fix has a direction")
  "{name} {direction} {indented_names(tree_of(order, drafts))}"
}

type Kind = Int where 0 <= it < 4
type Kinds = List<Kind> where 1 <= it.size <= 8

test "the fix that's offered is the model's best, and there's one whenever the model has one" (
  first: Draft,
  others: List<Draft>,
  kinds: Kinds,
  held: [Bool; 4],
) {
  expect_best_fixes(trimmed(first, others).first_items(7), kinds.map(kind => Int(kind)), held)
}

// Drawn rules seldom give several fixes to choose from.
test "the fix is the model's best for every list of four rules that compete" {
  filer = Draft { checks: [], label: none, folder: :red, stops: false, depth: 0 }
  options = [
    Draft { ..filer, checks: [:sender(:red)] },
    Draft { ..filer, checks: [:subject(:red)], folder: :blue },
    Draft { ..filer, checks: [:label(:red)], folder: :blue, depth: 1 },
    Draft { ..filer, checks: [:subject(:red)], folder: none, label: :red },
    Draft { ..filer, checks: [:label(:red)], folder: none, stops: true },
  ]
  drafts = List.filled_by(4, _ => options[each(0..5)])
  expect_best_fixes(drafts, [0, 1, 2, 2, 3], [false, false, each(false, true), false])
}
