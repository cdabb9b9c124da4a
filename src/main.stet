// mailsort RULES MESSAGES...
//
// Replays sample messages through an outline of mail filing rules, while the user reorders them.
import cli
import file_changes { Snapshot }
import file_details
import io
import screen_io { ScreenIo }
import system
import terminal
import unicode
import extra/term_ui as ui
import ./app { App }
import ./failure { Failure }
import ./outline { Outline }
import ./pins { Pins }
import ./rules_file { Layout }
import ./sorter { Sorter }
import ./sources
import ./view

// Nothing is written unless the user has quit, and the limits in package.stet allow only the rules.
claim before Snapshot.replace_if_unchanged(_, _, _) { last run_on_screen returned :quit }

// This covers all that main leads to, in every module.
claim never uses files except [
  io.read,
  io.stat,
  io.list,
  io.list_names,
  file_details.metadata,
  io.reader,
  io.Reader.each_line,
  io.Reader.fill,
  Snapshot.replace_if_unchanged,
]

// Shows where your mail rules file some sample messages, and lets you reorder the rules.
data Options {
  rules: cli.File,    // the rules, one on each line
  messages: Sources,  // mbox files, files of one message, folders of those, or Maildirs
}

type Sources = List<cli.File> where not it.is_empty()

Options is cli.Cli { rules as "RULES", messages as "MESSAGES" }

// How long the program has to finish after a signal such as SIGTERM.
const time_to_stop = 5s

// The file as it was read. `snapshot` shows whether anything else has changed it since.
type Loaded { rules: Outline, pins: Pins, layout: Layout, snapshot: Snapshot }

fn load_rules(path: Path) -> Loaded {
  bytes = io.read(path) catch e { fail Failure { message: "can't read the rules: {e}" } }
  text = bytes.utf8() else fail Failure { message: "{path.display()} isn't UTF-8" }
  (rules, pins, layout) = rules_file.parse(text) catch e {
    reason = system.unquoted_line(e.reason)
    fail Failure { message: "{path.display()}, line {e.number}: {reason}" }
  }

  if rules.entries.is_empty() { fail Failure { message: "{path.display()} has no rules" } }
  Loaded { rules, pins, layout, snapshot: Snapshot { bytes } }
}

// Only a quit saves, since an interrupted user may be halfway through an experiment. A change that
// isn't saved is printed, so that the work isn't lost.
fn keep_order(path: Path, loaded: Loaded, rules: Outline, pins: Pins, ending: ui.Ending) {
  // What's saved is the given order and pins, and only over the file as it was read.
  claim before Snapshot.replace_if_unchanged(seen, _, saved) {
    seen.bytes == loaded.snapshot.bytes
      and saved == rules_file.write(rules, pins, loaded.layout).bytes
  }

  // A change to either is always saved on quitting, or else that's reported as a failure.
  claim if succeeds and ending is :quit and (rules != loaded.rules or pins != loaded.pins) {
    Snapshot.replace_if_unchanged returned _
  }

  claim if rules == loaded.rules and pins == loaded.pins {
    Snapshot.replace_if_unchanged never called
  }

  if rules == loaded.rules and pins == loaded.pins { return }
  change: LogLine = if rules == loaded.rules { "the change of pins" } else { "the new order" }
  text = rules_file.write(rules, pins, loaded.layout)
  if ending is :interrupted {
    print_rules(text)
    return Log.line("mailsort: {change} wasn't saved, so it's printed above")
  }

  loaded.snapshot.replace_if_unchanged(path, text) catch e {
    print_rules(text)
    fail Failure { message: "can't save {change}, so it's printed above: {e}" }
  }

  Log.line("mailsort: saved {change} in {path.display()}")
}

// A pin holds a stranger's words, which mustn't be able to give the terminal commands.
fn print_rules(text: Str) {
  for line in text.lines() {
    Console.print(unicode.split_where(line, is_command).join("\u{fffd}"))
  }
}

fn is_command(char: Char) -> Bool { unicode.category(char) is :control and not char.is_space() }

// Takes over the terminal, runs the view until it ends, and then puts the terminal back.
fn run_on_screen(edit state: App) -> ui.Ending {
  (ending, received) = terminal.full_screen(time_to_stop, screen => with ScreenIo = screen.io() {
    ui.run(edit state, (edit draft, edit provider) => with ui.View = edit provider {
      view.show(edit draft)
    })
  }) catch e {
    fail Failure { message: "can't use the terminal: {e}" }
  }

  // If a signal stopped the program, it exits by that signal once main has returned.
  if received is some(signal) { Signals.exit_with_signal(signal) }
  ending
}

fn run(options: Options) -> ui.Ending {
  // However the screen ends, that ending decides what becomes of the order and the pins.
  claim after run_on_screen(_) returned ended { keep_order(ending: ended) called }
  claim if succeeds { keep_order returned _ }

  loaded = load_rules(options.rules.path())
  samples = sources.load(options.messages.map(source => source.path()))
  var state = App.new(Sorter.new(loaded.rules, samples, loaded.pins))
  ending = run_on_screen(edit state)
  keep_order(
    options.rules.path(),
    loaded,
    state.sorter.current.outline,
    state.sorter.pins.value,
    ending,
  )
  ending
}

fn main() -> u8 {
  options = cli.read<Options>("mailsort") catch e { return cli.report(e) }
  ending = run(options) catch failure { return io.report(1, "mailsort: {failure.message}") }
  match ending {
    :quit => 0
    :interrupted => 130  // as a shell reports Ctrl-C
  }
}
