// Finds the one move that best takes a misfiled message to its pin's folder.
import bitset { BitSet }
import ./batch { Batch }
import ./outline { Direction, Moved }
import ./pins { Pins }
import ./route
import ./sorter { Replay }

// `direction` is up or down.
pub data Fix { moved: Moved, direction: Direction }

// `pins_in_the_way` means that some moves would do, but that each misfiles another sample.
pub type NoFix = not_misfiled | no_move | pins_in_the_way

// The least of these is offered: the samples that a fix refiles, the places that the rule goes,
// whether that's downward, and where the rule is now.
type Rank = (Int, Int, Bool, Int)

pub fn find(now: Replay, pins: Pins, index: Size) -> Fix {
  require index < now.messages.size

  sample = now.messages[index].value
  wanted = pins.folder_of(sample) else fail NoFix.not_misfiled
  if now.routes[index].folder == wanted { fail NoFix.not_misfiled }

  batch = Batch.new(now)
  protected = well_filed(now, pins)
  var best: (Rank, Fix)? = none, obstacle = NoFix.no_move
  for at in 0..now.outline.entries.size {
    for direction in [Direction.up, Direction.down] {
      for step, moved in now.outline.slide(at, direction) {
        if route.replay(moved.outline.entries, sample).folder != wanted { continue }
        refiled = batch.refiled(moved.outline.entries)
        if refiled.has_any(protected) {
          obstacle = :pins_in_the_way
          continue
        }

        rank = (refiled.count(), step + 1, direction is :down, at)
        if best is some((least, _)) and least < rank { continue }
        best = (rank, Fix { moved, direction })
      }
    }
  }

  (_, fix) = best else fail obstacle
  fix
}

// The samples that are in their pins' folders.
fn well_filed(now: Replay, pins: Pins) -> BitSet {
  var indexes = BitSet.new()
  for index, sample in now.messages {
    if pins.folder_of(sample.value) == now.routes[index].folder { indexes.add(index) }
  }

  indexes
}
