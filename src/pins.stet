// Where the user says that messages belong.
import ./message { Message }
import ./rule

// Each space in `sender` and `subject` is a plain one, so that a pin fits on a line.
pub data Pin { sender: Text, subject: Text, folder: Text }

// A sender and a subject, as `match_key` gives them. A pin covers all the samples with its key.
pub data Key { sender: Text, subject: Text }

pub fn key_of(sample: Message) -> Key {
  Key { sender: sample.sender_key, subject: sample.subject_key }
}

// The oldest pin comes first.
pub type Pins { pub readonly by_key: Map<Key, Pin> = Map() }

pub fn Pins.new() -> Pins { Pins {} }

// The folder of the pin that covers `sample`.
pub fn Pins.folder_of(self, sample: Message) -> Str? {
  pin = try @by_key.get(key_of(sample))
  pin.folder
}

pub fn Pins.covers(self, sample: Message) -> Bool { @folder_of(sample) is not none }

// Whether `sample` is pinned to some other folder than this one.
pub fn Pins.forbids(self, sample: Message, folder: Str) -> Bool {
  @folder_of(sample) is some(wanted) and wanted != folder
}

// A pin that replaces another is the newest.
pub fn Pins.put(edit self, sample: Message, folder: Str) {
  @remove(sample)
  @by_key[key_of(sample)] = Pin {
    sender: rule.with_plain_spaces(sample.sender),
    subject: rule.with_plain_spaces(sample.subject),
    folder,
  }
}

pub fn Pins.remove(edit self, sample: Message) {
  removed = key_of(sample)

  // `swap_remove` would change the order of the others.
  if @by_key.has(removed) { @by_key.retain((key, _) => key != removed) }
}
