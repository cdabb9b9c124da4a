// Loads the samples from the sources on the command line. Each is a file of mail, a folder of such
// files, or a Maildir. main's claim on files lists the calls that may be used here.
import file_details
import io
import system { FileTime }
import tasks
import ./failure { Failure }
import ./lines
import ./mailbox { Capacity }
import ./message { Message }

// How many times a folder is read, if it keeps changing, before the load fails.
const max_readings = 5

pub fn load(sources: [Path]) -> List<Message> {
  var messages = List<Message>()
  for source in sources {
    messages.append(read_source(source) catch io.Error(e) {
      fail Failure { message: "can't read the messages: {e}" }
    })
  }

  if messages.is_empty() { fail Failure { message: "there are no sample messages" } }
  messages
}

fn read_source(path: Path) -> List<Message> {
  if not is_folder(path) { return read_file(path, :many) }
  if is_folder("{path}/cur") { read_maildir(path) } else { read_plain_folder(path) }
}

fn read_file(path: Path, capacity: Capacity) -> List<Message> {
  {
    var reader = mailbox.Reader.new(capacity)
    lines.each_line(io.reader(path), line => reader.add_line(line))
    reader.finish()
  } catch mailbox.NotMail(_) {
    fail Failure { message: "{path.display()} isn't mail: it has no From or Subject header" }
  }
}

fn read_plain_folder(path: Path) -> List<Message> {
  // A file that's renamed once it has been listed fails to open, so it can't be lost silently.
  entries = read_while_still(path, [path], () => visible_entries(path))
  var messages = List<Message>()
  for entry in entries {
    if entry.stat.kind is not :folder { messages.append(read_file("{path}/{entry.name}", :many)) }
  }

  // The user must have meant the mail that's further down, and its rules would be called unused.
  if messages.is_empty() and entries.any(entry => entry.stat.kind is :folder) {
    fail Failure {
      message: "{path.display()} has no messages of its own, and subfolders aren't read",
    }
  }

  messages
}

fn read_maildir(path: Path) -> List<Message> {
  folders: List<Path> = ["{path}/cur", "{path}/new"]
  read_while_still(path, folders, () => read_each_message_once(folders))
}

// What tells the messages of a Maildir apart. Some programs move one by linking it, and then
// removing the old name. Meanwhile the file has two names, which agree as far as any colon.
data MessageId { device: Int, inode: Int, name_before_colon: Text }

fn MessageId.new(entry: io.Entry) -> MessageId {
  MessageId {
    device: entry.stat.device,
    inode: entry.stat.inode,
    name_before_colon: entry.name.cut(':').0,
  }
}

fn read_each_message_once(folders: [Path]) -> List<Message> {
  var messages = List<Message>(), seen = Set<MessageId>()
  for folder in folders {
    if not is_folder(folder) { continue }
    for entry in visible_entries(folder) {
      if entry.stat.kind is not :folder and seen.add(MessageId.new(entry)) {
        messages.append(read_file("{folder}/{entry.name}", :one))
      }
    }
  }

  messages
}

// A listing can miss or repeat a file that's being moved. So what `read` returns, or fails with,
// counts only if no name in `folders` changed while it ran.
fn read_while_still<T: Owned, E>(source: Path, folders: [Path], read: fn() -> T fails E) -> T {
  for _ in 0..max_readings {
    before = folders.map(folder => state_of(folder))
    for state in before {
      if state is some(found) { wait_for_next_tick(found.changed) }
    }

    found = read() catch e {
      if folders.map(folder => state_of(folder)) == before { fail e }
      continue
    }

    if folders.map(folder => state_of(folder)) == before { return found }
  }

  fail Failure { message: "{source.display()} changed while it was read" }
}

// The time shows a move that was taken back. The names are for disks that don't keep that time.
type FolderState { names: List<Text>, changed: FileTime }

fn state_of(folder: Path) -> FolderState? {
  if not is_folder(folder) { return none }
  names = io.list_names(folder)
  details = try file_details.metadata(folder, follow: true)
  FolderState { names, changed: details.changed }
}

// Two changes within one tick of a disk's clock have the same time, so the second wouldn't show.
fn wait_for_next_tick(changed: FileTime) {
  tick = if changed.subsecond_nanos == 0 { 2s } else { 20ms }
  if Clock.now() - changed.moment() < tick { _ = tasks.sleep(tick) }
}

fn is_folder(path: Path) -> Bool { io.stat(path)?.kind == :folder }

fn visible_entries(folder: Path) -> List<io.Entry> {
  io.list(folder).filter(entry => not entry.name.starts_with("."))
}
