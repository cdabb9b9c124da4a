// What the screen shows, and what each key does.
import extra/term_ui as ui
import extra/tui { Style }
import ./app { App, Page }
import ./explain { Line, Tone }
import ./outline { Direction }
import ./pins
import ./sorter { Proposal, is_reordering, keeps_pinned }

const rule_columns = [
  ui.TableColumn { title: "Rule" },
  ui.TableColumn { title: "Fires", width: :fixed(6), align: :right },
  ui.TableColumn { title: "Steals", width: :fixed(6), align: :right },
  ui.TableColumn { title: "Loses", width: :fixed(5), align: :right },
]

const message_columns = [
  ui.TableColumn { title: "", width: :fixed(1) },
  ui.TableColumn { title: "Subject", width: :weighted(3) },
  ui.TableColumn { title: "Route", width: :weighted(4) },
  ui.TableColumn { title: "Folder", width: :weighted(3) },
]

const warning = Style { color: :red }
const changed = Style { color: :yellow, bold: true }
const muted = Style { dim: true }

table style_of(tone: Tone) -> Style {
  :heading => Style { bold: true }
  :plain   => Style {}
  :muted   => muted
  :theft   => Style { color: :magenta }
  :warning => warning
}

const help: List<Text> = [
  "↑ ↓         select a rule or a message",
  "Tab         switch between rules and messages",
  "K J         move the rule up or down (or Shift-↑ ↓)",
  "L H         nest it under the rule above, or take it out (or Shift-→ ←)",
  "u           undo the last move or fix, and then the one before",
  "n           go to the next message that the last move or undo refiled",
  "p           pin the selected message to its present folder, or unpin it",
  "w           choose the folder where it belongs, and pin it there",
  "m           go to the next message that's misfiled (✗)",
  "f           find the one move that best fixes the selected message",
  "Enter       show the details in full",
  "r           report every misfiled message, unused rule and stolen message",
  "q           save the order and the pins, and quit",
  "Ctrl-C      quit without saving",
]

table MoveKey | direction: Direction | letter: Char | arrow: tui.Key {
  up          | :up                  | 'K'          | :up
  down        | :down                | 'J'          | :down
  left        | :outward             | 'H'          | :left
  right       | :inward              | 'L'          | :right
}

// This runs again after every key, so change the state only inside a handler.
pub fn show(edit state: App) {
  // No key but y changes the folder of a pinned message.
  claim if not ui.is_pressed(key: :char('y')) returned true {
    keeps_pinned(old state.sorter, state.sorter)
  }

  // No key but p, or Enter in the list that w opens, changes a pin, so no other can take away that
  // protection.
  claim state.sorter.pins == (old state).sorter.pins
    or ui.is_pressed(key: :char('p')) returned true
    or (ui.is_pressed(key: :enter) returned true
      and ((old state).is_choosing_folder() or ui.is_pressed(key: :char('w')) returned true))

  // No key loses, repeats or changes a rule or a sample.
  claim is_reordering(state.sorter.current.value, (old state).sorter.current.value)

  // No key loses the way back to the order that was loaded.
  claim state.sorter.first_order() == (old state).sorter.first_order()

  ui.row(height: :fill, () => {
    rule_list(edit state)
    details_pane(state)
  })

  message_list(edit state)
  if ui.has_focus("rules") { state.pane = :rules }
  if ui.has_focus("messages") { state.pane = :messages }
  ui.label(state.notice.text, style: Style { bold: true })
  ui.label("K/J move  L/H nest  Tab switch  p pin  r report  ? help  q save and quit", style: muted)
  handle_keys(edit state)
  match state.dialog() {
    some(:question(proposal)) => confirmation(edit state, proposal)
    some(:folders(selected)) => folder_list(edit state, selected)
    some(:page(page)) => page_dialog(edit state, page)
    none => {}
  }
}

// These work in either pane, so that one message can be watched while a rule moves.
fn handle_keys(edit state: App) {
  claim state.sorter.pins == (old state).sorter.pins or ui.is_pressed(key: :char('p')) returned true
  claim not state.is_choosing_folder()
    or (old state).is_choosing_folder()
    or ui.is_pressed(key: :char('w')) returned true

  for key in MoveKey.all {
    if ui.is_pressed(:char(key.letter)) or ui.is_pressed(key.arrow, mods: :shift) {
      state.move_rule(key.direction)
    }
  }

  if ui.is_pressed(:char('u')) { state.undo_move() }
  if ui.is_pressed(:char('n')) {
    state.select_next_refiled()
    ui.focus("messages")
  }

  if ui.is_pressed(:char('m')) {
    state.select_next_misfiled()
    ui.focus("messages")
  }

  if ui.is_pressed(:char('p')) { state.toggle_pin() }
  if ui.is_pressed(:char('w')) { state.show_folders(selected: 0) }
  if ui.is_pressed(:char('f')) { state.offer_fix() }
  if ui.is_pressed(:enter) { state.show_page(:details) }
  if ui.is_pressed(:char('r')) { state.show_page(:report) }
  if ui.is_pressed(:char('?')) { state.show_page(:help) }
  if ui.is_pressed(:char('q')) { ui.quit() }
}

fn confirmation(edit state: App, proposal: Proposal) {
  rules = proposal.replay.outline
  name = rules.entries[proposal.at].rule.name
  if proposal.change is :fix(_, direction) {
    side = if direction is :up { "above" } else { "below" }
    passed = rules.entries[rules.last_passed(proposal.at, direction)].rule.name
    refiled = sorter.refiled(state.sorter.current.value, proposal.replay.value)
    count = explain.message_count(refiled.size)
    ask(edit state, proposal, "Fix", "Move {name} {side} {passed}?\nIt refiles {count}:", refiled)
  } else {
    at_stake = state.sorter.pins_at_stake()
    pinned = explain.pinned_count(at_stake.size)
    deed = if proposal.change is :undo { "Undoing the move of" } else { "Moving" }
    ask(edit state, proposal, "Refile {pinned}?", "{deed} {name} would change:", at_stake)
  }
}

// Only y confirms, so that a held key or a stray Enter can't.
fn ask(edit state: App, proposal: Proposal, title: Str, question: Str, listed: [Size]) {
  ui.dialog("confirm", title, width: :percent(80), gap: 1, () => {
    ui.text(question)
    ui.scroll_list("refiled", listed.size, height: :at_most(8), row => {
      refiling(state, proposal, listed[row])
    })

    verb = if proposal.change is :undo { "undo" } else { "move" }
    ui.label("y {verb} it  n keep the order", style: muted)
    if ui.is_pressed(:char('y')) { state.confirm_change() }
    if ui.is_pressed(:char('n')) or ui.is_pressed(:escape) { state.decline_change() }
  })
}

// What the proposed move would do to one message.
fn refiling(state: App, proposal: Proposal, index: Size) {
  was = state.sorter.current.routes[index].folder
  pin: Text = if state.sorter.pinned_to(index) is some(folder) {
    "  (pinned to {folder})"
  } else {
    ""
  }

  ui.styled_text([
    tui.Run { text: "{explain.title(proposal.replay.messages[index].value)}  " },
    tui.Run { text: "{was} → {proposal.replay.routes[index].folder}", style: changed },
    tui.Run { text: pin },
  ])
}

fn folder_list(edit state: App, selected: Size) {
  folders = pins.folders(state.sorter.current.outline)
  ui.dialog("folders", "Where does it belong?", width: :percent(80), gap: 1, () => {
    ui.label(explain.title(state.sorter.current.messages[state.selected_message].value))
    row = ui.list(
      "folders",
      folders.size,
      selected,
      height: :at_most(12),
      at => ui.text(folders[at]),
    )
    state.show_folders(selected: row)
    ui.label("Enter pin it there  Esc cancel", style: muted)
    if ui.is_pressed(:enter) { state.pin_to(folders[row]) }
    if ui.is_pressed(:escape) { state.close_dialog() }
  })
}

fn details(state: App) -> List<Line> {
  match state.pane {
    :rules => explain.about_rule(state.sorter.current.value, state.selected_rule)
    :messages => explain.about_message(
      state.sorter.current.value, state.sorter.pins.value, state.selected_message,
    )
  }
}

fn details_pane(state: App) {
  lines = details(state)
  ui.panel("Details (Enter)", width: :fill, () => ui.with_size((_, rows) => {
    // One line more than fits makes the pane end in an ellipsis.
    for line in lines.first_items(rows + 1) { show_line(line) }
  }))
}

fn show_line(line: Line) { ui.text(line.text, style: style_of(line.tone)) }

fn page_dialog(edit state: App, page: Page) {
  (title, lines) = match page {
    :details => ("Details", details(state))
    :report => ("Report", explain.about_all(state.sorter.current.value, state.sorter.pins.value))
    :help => ("Keys", help.map(text => Line { text }))
  }

  ui.dialog(page.name, title, width: :percent(100), height: :percent(100), () => {
    ui.scroll_list("lines", lines.size, row => show_line(lines[row]))
    ui.label("↑/↓ scroll  Esc close", style: muted)
    if ui.is_pressed(:escape) or ui.is_pressed(:enter) or ui.is_pressed(:char('q')) {
      state.close_dialog()
    }
  })
}

fn rule_list(edit state: App) {
  ui.panel("Rules", width: :fill, () => {
    count = state.sorter.current.outline.entries.size
    state.selected_rule = ui.table_list(
      "rules",
      rule_columns,
      count,
      state.selected_rule,
      (turn, column) => { rule_cell(state, turn, column) },
    )
  })
}

fn rule_cell(state: App, turn: Size, column: Size) {
  replay = state.sorter.current.value
  entry = replay.outline.entries[turn]
  tally = replay.tallies[turn]
  match column {
    0 => ui.label("  ".repeat(entry.depth) + entry.rule.name)
    1 if tally.is_unused() => ui.label("unused", style: warning, align: :right)
    1 => count_cell(tally.fired)
    2 => count_cell(explain.stolen(replay, turn).size)
    else => count_cell(explain.lost(replay, turn).size)
  }
}

fn count_cell(count: Size) {
  ui.label(if count == 0 { "" } else { "{count}" }, align: :right)
}

fn message_list(edit state: App) {
  count = state.sorter.current.messages.size
  misfiled = state.sorter.misfiled().size
  trouble: Text = if misfiled == 0 { "" } else { ", {misfiled} misfiled" }
  ui.panel("Messages ({count}){trouble}", height: :fill, () => {
    selected = ui.table_list(
      "messages",
      message_columns,
      count,
      state.selected_message,
      (index, column) => { message_cell(state, index, column) },
    )
    state.select_message(selected)
  })
}

fn message_cell(state: App, index: Size, column: Size) {
  replay = state.sorter.current.value
  before = state.sorter.previous.value
  match column {
    0 if state.sorter.is_misfiled(index) => ui.label("✗", style: warning)
    0 => ui.label(if state.sorter.is_pinned(index) { "●" } else { "" })
    1 => ui.label(explain.title(replay.messages[index].value))
    2 => {
      path = explain.short_route(replay, index)
      ui.label(
        path,
        style: if path == explain.short_route(before, index) { Style {} } else { changed },
      )
    }
    else => {
      folder = replay.routes[index].folder
      was = before.routes[index].folder
      if folder == was { ui.label(folder) } else { ui.label("{folder} ← {was}", style: changed) }
    }
  }
}
