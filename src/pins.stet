// Where the user says that messages belong.
import unicode
import ./message { Message }
import ./outline { Outline }
import ./route { inbox }
import ./rule { BadRule, match_key, quoted, with_plain_spaces }

// Each space in `sender` and `subject` is a plain one, so that a pin fits on a line.
pub data Pin { sender: Text, subject: Text, folder: Text }

fn Pin.new(sender: Str, subject: Str, folder: Str) -> Pin {
  Pin { sender: with_plain_spaces(sender), subject: with_plain_spaces(subject), folder }
}

// The pin's line in the rules file.
pub fn Pin.line(self) -> Text { "{quoted(@sender)} {quoted(@subject)} {quoted(@folder)}" }

// A sender and a subject, as `match_key` gives them. A pin covers all the samples with its key.
pub data Key { sender: Text, subject: Text }

pub fn key_of(sample: Message) -> Key {
  Key { sender: sample.sender_key, subject: sample.subject_key }
}

// The oldest pin comes first.
pub type Pins { pub readonly by_key: Map<Key, Pin> = Map() }

pub fn Pins.new() -> Pins { Pins {} }

// The folder of the pin that covers `sample`.
pub fn Pins.folder_of(self, sample: Message) -> Str? {
  pin = try @by_key.get(key_of(sample))
  pin.folder
}

// Whether `sample` is pinned to some other folder than this one.
pub fn Pins.forbids(self, sample: Message, folder: Str) -> Bool {
  @folder_of(sample) is some(wanted) and wanted != folder
}

// A pin that replaces another is the newest.
pub fn Pins.put(edit self, sample: Message, folder: Str) {
  @remove(sample)
  @by_key[key_of(sample)] = Pin.new(sample.sender, sample.subject, folder)
}

pub fn Pins.remove(edit self, sample: Message) {
  removed = key_of(sample)

  // `swap_remove` would change the order of the others.
  if @by_key.has(removed) { @by_key.retain((key, _) => key != removed) }
}

// Adds the pin that's on a line of the rules file.
pub fn Pins.add_line(edit self, line: Str) {
  [sender, subject, folder] = rule.parse_quoted_texts(line)
    else fail BadRule { reason: "expected a pin's sender, subject and folder" }
  if folder.is_blank() { fail BadRule { reason: "a pin's folder can't be blank" } }

  key = Key { sender: match_key(sender), subject: match_key(subject) }
  if @by_key.has(key) {
    fail BadRule { reason: "that sender and subject already have a pin" }
  }

  @by_key[key] = Pin.new(sender, subject, folder)
}

// The folders to choose from: Inbox, and then each other that a rule files in.
pub fn folders(rules: Outline) -> List<Text> {
  var named = rules.entries.filter_map(entry => entry.rule.folder).filter(name => name != inbox)
  named.sort_by(name => (base_letters(name), name))
  named.dedup()
  named.insert(0, inbox)
  named
}

// Alphabetical order goes by neither case nor accents.
fn base_letters(name: Str) -> Text {
  var letters = ""
  for char in unicode.nfd(match_key(name)).chars {
    if unicode.category(char) is not :nonspacing_mark { letters.push_char(char) }
  }

  letters
}
