// The state of the interface, and what the user can do to it.
import ./explain
import ./fix { NoFix }
import ./outline { Direction }
import ./sorter { Outcome, Proposal, Sorter, refiled }

pub type Pane = rules | messages

// What's open on top of the panes. It takes every key, so only one is open at a time.
pub type Dialog =
  | question(Proposal)       // whether to make a move, a fix or an undo
  | folders(selected: Size)  // where to pin the selected message
  | page(Page)

// Text that fills the screen.
pub type Page = details | report | help

// What came of the last command. `about` is the message that it speaks of, if it's about just one.
pub data Notice { text: Text = "", about: Size? = none }

pub type App {
  pub sorter: Sorter,
  pub pane: Pane = :rules,
  pub selected_rule: Size = 0,
  pub readonly selected_message: Size = 0,
  // The page or the list that the user opened. `dialog` adds the question.
  opened: Dialog? = none,
  pub readonly notice: Notice = Notice {},
}
  // A line about one message is never shown while another is selected.
  claim if @notice.about is some(index) { index == @selected_message }

pub fn App.new(take sorter: Sorter) -> App { App { sorter } }

// The sorter guards the pins by holding a change back, so the question is open for just as long.
pub fn App.dialog(self) -> Dialog? {
  if @sorter.pending is some(proposal) { :question(proposal) } else { @opened }
}

pub spec fn App.is_choosing_folder(self) -> Bool { @opened is some(:folders(_)) }

pub fn App.show_page(edit self, page: Page) { @opened = :page(page) }

pub fn App.show_folders(edit self, selected: Size) { @opened = :folders(selected) }

pub fn App.close_dialog(edit self) { @opened = none }

pub fn App.select_message(edit self, index: Size) {
  if @notice.about is some(other) and other != index { @notice = Notice {} }
  @selected_message = index
}

fn App.say(edit self, text: Str) { @notice = Notice { text } }

fn App.say_of_message(edit self, text: Str) { @notice = Notice { text, about: @selected_message } }

table dead_end(direction: Direction) -> Str {
  :up      => "It's already first at its level."
  :down    => "It's already last at its level."
  :inward  => "There's no rule above it at its level to nest it under."
  :outward => "It isn't nested."
}

pub fn App.move_rule(edit self, direction: Direction) {
  outcome = @sorter.move(@selected_rule, direction)
  @follow(outcome, dead_end(direction))
}

pub fn App.undo_move(edit self) {
  outcome = @sorter.undo()
  @follow(outcome, "Nothing to undo.")
}

// These two answer the question about a move, a fix or an undo.
pub fn App.confirm_change(edit self) {
  outcome = @sorter.confirm()
  @follow(outcome, "No move is waiting.")
}

pub fn App.decline_change(edit self) {
  @sorter.cancel()
  @say("The order is unchanged.")
}

// Keeps the selection on the rule that moved, and says what the move or undo did.
fn App.follow(edit self, outcome: Outcome, refusal: Str) {
  match outcome {
    :nowhere_to_go => @say(refusal)
    :needs_confirmation => @say("")
    :moved(at) => @announce("Moved", at)
    :undone(at) => @announce("Undid the move of", at)
  }
}

fn App.announce(edit self, deed: Str, at: Size) {
  @selected_rule = at
  name = @sorter.current.outline.entries[at].rule.name
  count = @refiled().size
  effect = if count == 0 { "No message" } else { explain.message_count(count) }
  @say("{deed} {name}. {effect} changed folder.")
}

fn App.refiled(self) -> List<Size> { refiled(@sorter.previous.value, @sorter.current.value) }

pub fn App.select_next_refiled(edit self) {
  @select_next(@refiled(), "No message has just changed folder.")
}

pub fn App.select_next_misfiled(edit self) {
  @select_next(@sorter.misfiled(), "No message is misfiled.")
}

// Selects the next of these messages, going around at the end.
fn App.select_next(edit self, indexes: [Size], refusal: Str) {
  match indexes.first_where(index => index > @selected_message) else indexes.first() {
    some(index) => @select_message(index)
    none => @say(refusal)
  }
}

pub fn App.toggle_pin(edit self) {
  @sorter.toggle_pin(@selected_message)
  if not @sorter.is_pinned(@selected_message) { return @say_of_message("Unpinned.") }
  folder = @sorter.current.routes[@selected_message].folder
  @say_of_message("Pinned. You'll be asked before it leaves {folder}.")
}

pub fn App.pin_to(edit self, folder: Str) {
  @sorter.pin(@selected_message, folder)
  @close_dialog()
  effect = if @sorter.is_misfiled(@selected_message) { ", so it's misfiled" } else { "" }
  @say_of_message("Pinned to {folder}{effect}.")
}

pub fn App.offer_fix(edit self) {
  @say("")
  @sorter.offer_fix(@selected_message) catch reason { @say_of_message(@excuse(reason)) }
}

fn App.excuse(self, reason: NoFix) -> Text {
  folder = @sorter.pinned_to(@selected_message)
    else return "It isn't pinned, so it isn't misfiled. Press w to say where it belongs."
  match reason {
    :not_misfiled => "It isn't misfiled: it's already in {folder}."
    :no_move => "No single move files it in {folder}"
    :pins_in_the_way => "No fix: other pins are in the way of each move that files it in {folder}."
  }
}
