// The state of the interface, and what the user can do to it.
import ./sorter { Sorter }

pub type Pane = rules | messages

pub data App {
  desk: Sorter,
  pane: Pane = :rules,
  selected_rule: Size = 0,
  selected_message: Size = 0,
}
