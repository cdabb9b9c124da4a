// The state of the interface, and what the user can do to it.
import ./fix { NoFix }
import ./outline { Direction }
import ./sorter { Outcome, Sorter }

pub type Pane = rules | messages

// What's open on top of the panes.
pub type Popup = details | report | help

pub data App {
  desk: Sorter,
  pane: Pane = :rules,
  selected_rule: Size = 0,
  selected_message: Size = 0,
  popup: Popup? = none,
  // The selected row in the list of folders to pin to, while that's open.
  selected_folder: Size? = none,
  // What came of the last command.
  notice: Text = "",
}

table dead_end(direction: Direction) -> Str {
  :up      => "It's already first at its level."
  :down    => "It's already last at its level."
  :inward  => "There's no rule above it at its level to nest it under."
  :outward => "It isn't nested."
}

pub fn App.move_rule(edit self, direction: Direction) {
  outcome = @desk.move(@selected_rule, direction)
  @follow(outcome, dead_end(direction))
}

pub fn App.undo_move(edit self) {
  outcome = @desk.undo()
  @follow(outcome, "Nothing to undo.")
}

pub fn App.confirm_move(edit self) {
  outcome = @desk.confirm()
  @follow(outcome, "No move is waiting.")
}

pub fn App.cancel_move(edit self) {
  @desk.cancel()
  @notice = "The order is unchanged."
}

// Keeps the selection on the rule that moved, and says what the move or undo did.
fn App.follow(edit self, outcome: Outcome, refusal: Str) {
  match outcome {
    :nowhere_to_go => @notice = refusal
    :needs_confirmation => @notice.clear()
    :moved(at) => @announce("Moved", at)
    :undone(at) => @announce("Undid the move of", at)
  }
}

fn App.announce(edit self, deed: Str, at: Size) {
  @selected_rule = at
  name = @desk.current.outline.entries[at].rule.name
  count = @refiled().size
  effect = if count == 0 { "No message" } else { count.with_noun("message", "messages") }
  @notice = "{deed} {name}. {effect} changed folder."
}

fn App.refiled(self) -> List<Size> { sorter.refiled(@desk.previous.value, @desk.current.value) }

pub fn App.select_next_refiled(edit self) {
  @select_next(@refiled(), "No message has just changed folder.")
}

pub fn App.select_next_misfiled(edit self) {
  @select_next(@desk.misfiled(), "No message is misfiled.")
}

// Selects the next of these messages, going around at the end.
fn App.select_next(edit self, indexes: [Size], refusal: Str) {
  match indexes.first_where(index => index > @selected_message) else indexes.first() {
    some(index) => @selected_message = index
    none => @notice = refusal
  }
}

pub fn App.toggle_pin(edit self) {
  @desk.toggle_pin(@selected_message)
  @notice = if @desk.is_pinned(@selected_message) {
    "Pinned. You'll be asked before it leaves {@desk.current.routes[@selected_message].folder}."
  } else {
    "Unpinned."
  }
}

pub fn App.pin_to(edit self, folder: Str) {
  @desk.pin(@selected_message, folder)
  @selected_folder = none
  @notice = if @desk.is_misfiled(@selected_message) {
    "Pinned to {folder}, so it's misfiled."
  } else {
    "Pinned to {folder}."
  }
}

pub fn App.offer_fix(edit self) {
  @notice.clear()
  @desk.offer_fix(@selected_message) catch reason { @notice = @excuse(reason) }
}

fn App.excuse(self, reason: NoFix) -> Text {
  folder = @desk.pinned_to(@selected_message)
    else return "It isn't pinned, so it isn't misfiled. Press w to say where it belongs."
  match reason {
    :not_misfiled => "It isn't misfiled: it's already in {folder}."
    :no_move => "No single move files it in {folder}"
    :pins_in_the_way => "No fix: other pins are in the way of each move that files it in {folder}."
  }
}
