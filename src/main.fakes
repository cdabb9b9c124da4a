// The machine that main runs on in tests, for any file that says `with main`. Its command line
// names the files "rules" and "mail". Time is simulated, so waiting takes no time.
import sockets { FakeSignals }
import system { FakeDisk, FakeEnv, FakeLog, FakeStdin, FakeStdout }
import unix { FakeTerminal }
import ./example
import ./screen { Screen }

with Env = FakeEnv { vars: Map(), arguments: ["rules", "mail"] },
  Fs, Disk, FileInfo, FileControl = disk_with_samples(),
  Log = FakeLog.new(),
  Signals = FakeSignals.new(),
  Stdin = FakeStdin { input: [], stays_open: true },
  Stdout, Console = FakeStdout.new(),
  Terminal = FakeTerminal.new()

const news = "News: if subject contains monthly then file News\n"
const bills = "# Keep these\nBills: if subject contains invoice then file Bills\n"

fn disk_with_samples() -> FakeDisk {
  var disk = FakeDisk.new()
  disk.files["rules"] = concat([news, bills])
  disk.files["mail"] = concat(["From a\r\nSubject: Monthly invoice\r\n\r\nPay up\r\n"])
  disk
}

// Puts the example in place of those files, with `ending` after its rules.
pub fn save_example(ending: Str = "") {
  run_as_written()
  Fs.files["rules"] = concat([example.rules, ending])
  Fs.files["mail"] = concat([example.mail])
}

// Runs main while these keys are typed, and returns its exit code.
pub fn run_typing(keys: Str) -> u8 {
  Stdin.after(1s, keys)
  main()
}

pub fn has_logged(text: Str) -> Bool { Log.lines.any(line => line.contains(text)) }

// The screen that a run would open with, for a test to type into without running main.
pub fn first_screen(mail: [Path] = ["mail"]) -> Screen {
  loaded = load_rules("rules")
  Screen.new(Sorter.new(loaded.rules, sources.load(mail), loaded.pins), (120, 40))
}

pub fn example_screen() -> Screen {
  save_example()
  first_screen()
}
