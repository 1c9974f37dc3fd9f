// These tests run the real main on a fake terminal. Time is simulated, so waiting takes no time.
import sockets { FakeSignals }
import system { FakeDisk, FakeEnv, FakeLog, FakeStdin, FakeStdout }
import unix { FakeTerminal }

const css = "p \{ top: 0 }\nmain \{ left: 0 }\n"

fn disk_with_inputs() -> FakeDisk {
  var disk = FakeDisk.new()
  disk.files["page.txt"] = copy "main\n  p.note\n".bytes
  disk.files["site.css"] = copy css.bytes
  disk
}

with Env = FakeEnv { vars: Map(), arguments: ["site.css", "page.txt"] },
  Fs, Disk, FileInfo, FileControl = disk_with_inputs(),
  Log = FakeLog.new(),
  Signals = FakeSignals.new(),
  Stdin = FakeStdin { input: [], stays_open: true },
  Stdout, Console = FakeStdout.new(),
  Terminal = FakeTerminal.new()

fn has_logged(text: Str) -> Bool { Log.lines.any(line => line.contains(text)) }

test "q quits, and the terminal is put back" {
  run_as_written()  // If the q were lost, the program would rightly keep running.
  Stdin.after(1s, "q")
  expect main() == 0 and Terminal.mode is :normal
  expect Stdout.out.contains("p.note")
}

test "Ctrl-C isn't a success" {
  run_as_written()
  Stdin.after(1s, "\x03")
  expect main() == 130
}

test "the terminal is put back after SIGTERM" {
  run_as_written()
  Signals.after(1s, :term)
  _ = main()
  expect Terminal.mode is :normal and Signals.exit_signal == :term
}

test "the lack of a terminal is reported" {
  Terminal.attached = false
  expect main() == 1 and has_logged("can't use the terminal")
}

test "a mistake in the outline is reported with its line" {
  run_as_written()
  Fs.files["page.txt"] = copy "main\n  {each("<p>", "a:hover", "p#a#b")}\n".bytes
  expect main() == 1 and has_logged("can't read the outline: line 2: expected a tag")
}

test "a sheet that's empty, or isn't UTF-8, is reported" {
  run_as_written()
  Fs.files["site.css"] = copy "/* soon */".bytes
  expect main() == 1 and has_logged("the sheet has no rules")
  Fs.files["site.css"] = [0xff]
  expect main() == 1 and has_logged("can't read the sheet")
}

const tidied = "main \{ left: 0 }\np \{ top: 0 }\n"

test "the sheet is saved in place" {
  run_as_written()
  Stdin.after(1s, "Jsq")
  expect main() == 0 and Fs.files["site.css"] == tidied
}

test "with -o, a file that holds something else is only replaced after y, even the outline" {
  run_as_written()
  Env.arguments = ["site.css", "page.txt", "-o", "page.txt"]
  (keys, expected) = each(("Jsnqd", "main\n  p.note\n"), ("Jsyq", tidied))
  Stdin.after(1s, keys)
  expect main() == 0 and Fs.files["page.txt"] == expected and Fs.files["site.css"] == css
}

test "with -o, the original is left alone" {
  run_as_written()
  Env.arguments = ["site.css", "page.txt", "-o", "tidy.css"]
  Stdin.after(1s, "Jsq")
  expect main() == 0 and Fs.files["tidy.css"] == tidied and Fs.files["site.css"] == css
}

const unsorted = "p \{ top: 0; left: 0 }\n"

test "one Ctrl-C at the question leaves the work to be saved, and two in a row don't" {
  run_as_written()
  Fs.files["site.css"] = copy unsorted.bytes
  sorted = "p \{ left: 0; top: 0 }\n"
  (keys, code, expected): (Str, u8, Str) = each(
    ("oq\x03s", 0, sorted),
    ("o\x03\x1bq\x03s", 0, sorted),
    ("o\x03\x0c\x03s", 0, sorted),
    ("oq\x03\x03s", 130, unsorted),
    ("o\x03\x03s", 130, unsorted),
  )

  for at, key in keys.char_list() { Stdin.after(1s * (at + 1), "{key}") }
  expect main() == code and Fs.files["site.css"] == expected
}
