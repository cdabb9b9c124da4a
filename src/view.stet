// What the screen shows, and what each key does.
import extra/term_ui as ui
import extra/tui { Style }
import ./app { App }
import ./explain

const rule_columns = [
  ui.TableColumn { title: "Rule" },
  ui.TableColumn { title: "Fires", width: :fixed(6), align: :right },
  ui.TableColumn { title: "Steals", width: :fixed(6), align: :right },
  ui.TableColumn { title: "Loses", width: :fixed(5), align: :right },
]

const message_columns = [
  ui.TableColumn { title: "Subject" },
  ui.TableColumn { title: "Route" },
  ui.TableColumn { title: "Folder" },
]

const warning = Style { color: :red }

// This runs again after every key, so change the state only inside a handler.
pub fn show(edit state: App) {
  ui.row(height: :fill, () => rule_list(edit state))
  message_list(edit state)
  if ui.has_focus("rules") { state.pane = :rules }
  if ui.has_focus("messages") { state.pane = :messages }
  if ui.is_pressed(:char('q')) { ui.quit() }
}

fn rule_list(edit state: App) {
  ui.panel("Rules", width: :fill, () => {
    count = state.desk.current.outline.entries.size
    state.selected_rule = ui.table_list(
      "rules",
      rule_columns,
      count,
      state.selected_rule,
      (turn, column) => { rule_cell(state, turn, column) },
    )
  })
}

fn rule_cell(state: App, turn: Size, column: Size) {
  replay = state.desk.current.value
  entry = replay.outline.entries[turn]
  tally = replay.tallies[turn]
  match column {
    0 => ui.label("│ ".repeat(entry.depth) + entry.rule.name)
    1 if tally.is_unused() => ui.label("unused", style: warning, align: :right)
    1 => count_cell(tally.fired)
    2 => count_cell(explain.stolen_count(replay, turn))
    else => count_cell(explain.lost_count(replay, turn))
  }
}

fn count_cell(count: Size) {
  ui.label(if count == 0 { "" } else { "{count}" }, align: :right)
}

fn message_list(edit state: App) {
  count = state.desk.current.messages.size
  ui.panel("Messages ({count})", height: :fill, () => {
    state.selected_message = ui.table_list(
      "messages",
      message_columns,
      count,
      state.selected_message,
      (index, column) => { message_cell(state, index, column) },
    )
  })
}

fn message_cell(state: App, index: Size, column: Size) {
  replay = state.desk.current.value
  match column {
    0 => ui.label(explain.title(replay.messages[index].value))
    1 => ui.label(explain.short_route(replay, index))
    else => ui.label(replay.routes[index].folder)
  }
}
