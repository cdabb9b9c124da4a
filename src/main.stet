// mailsort RULES MESSAGES...
//
// Replays sample messages through an outline of mail filing rules, while the user reorders them.
import cli
import io
import screen_io { ScreenIo }
import system
import terminal
import extra/term_ui as ui
import ./app { App }
import ./mailbox
import ./message { Message }
import ./outline { Outline }
import ./rules_file { Layout }
import ./sorter { Sorter }
import ./view

// Shows where your mail rules file some sample messages, and lets you reorder the rules.
data Options {
  rules: cli.File,    // the rules, one on each line
  messages: Sources,  // mbox files, files of one message, or folders of those
}

type Sources = List<cli.File> where not it.is_empty()

Options is cli.Cli { rules as "RULES", messages as "MESSAGES" }

// How long the program has to finish after a signal such as SIGTERM.
const time_to_stop = 5s

type Failure { message: LogLine }

fn load_rules(path: Path) -> (Outline, Layout) {
  text = io.read_text(path) catch e { fail Failure { message: "can't read the rules: {e}" } }
  (rules, layout) = rules_file.parse(text) catch e {
    reason = system.unquoted_line(e.reason)
    fail Failure { message: "{path.display()}, line {e.number}: {reason}" }
  }

  if rules.entries.is_empty() { fail Failure { message: "{path.display()} has no rules" } }
  (rules, layout)
}

fn load_messages(sources: [cli.File]) -> List<Message> {
  var messages = List<Message>()
  for source in sources {
    messages.append(read_source(source.path()) catch io.Error(e) {
      fail Failure { message: "can't read the messages: {e}" }
    })
  }

  if messages.is_empty() { fail Failure { message: "there are no sample messages" } }
  messages
}

fn read_source(path: Path) -> List<Message> {
  if io.stat(path)?.kind != :folder { return read_mailbox(path) }
  var messages = List<Message>()
  for entry in io.list(path) {
    if entry.stat.kind is :folder or entry.name.starts_with(".") { continue }
    messages.append(read_mailbox("{path}/{entry.name}"))
  }

  messages
}

fn read_mailbox(path: Path) -> List<Message> {
  {
    var reader = mailbox.Reader.new()
    io.reader(path).each_line(line => reader.add_line(line))
    reader.finish()
  } catch mailbox.NotMail(_) {
    fail Failure { message: "{path.display()} isn't mail: it has no From or Subject header" }
  }
}

// Takes over the terminal, runs the view until it ends, and then puts the terminal back.
fn run_on_screen(edit state: App) -> ui.Ending {
  (ending, received) = terminal.full_screen(time_to_stop, screen => with ScreenIo = screen.io() {
    ui.run(edit state, (edit draft, edit provider) => with ui.View = edit provider {
      view.show(edit draft)
    })
  }) catch e {
    fail Failure { message: "can't use the terminal: {e}" }
  }

  // If a signal stopped the program, it exits by that signal once main has returned.
  if received is some(signal) { Signals.exit_with_signal(signal) }
  ending
}

fn run(options: Options) -> ui.Ending {
  (rules, _) = load_rules(options.rules.path())
  var state = App { desk: Sorter.new(rules, load_messages(options.messages)) }
  run_on_screen(edit state)
}

fn main() -> u8 {
  options = cli.read<Options>("mailsort") catch e { return cli.report(e) }
  ending = run(options) catch failure { return io.report(1, "mailsort: {failure.message}") }
  match ending {
    :quit => 0
    :interrupted => 130  // as a shell reports Ctrl-C
  }
}
