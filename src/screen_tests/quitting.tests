// What q and Ctrl-C do about unsaved work.
import ../helpers { Picks, choose }
import ./screens { ctrl_c, escape, open, turned_around, two_rules }

test "q or Ctrl-C asks about unsaved work" {
  var screen = open(two_rules)
  expect screen.press(each("Jq", "J{ctrl_c}", "J?{ctrl_c}", "Jn{ctrl_c}"))
    .contains("Save before quitting?")
  expect not screen.session.has_quit()
  (key, expected) = each(("s", turned_around), ("d", two_rules))
  _ = screen.press(key)
  expect screen.session.has_quit() and screen.file() == expected
}

test "a second Ctrl-C quits without saving" {
  var screen = open(two_rules)
  _ = screen.press("J{ctrl_c}{ctrl_c}")
  expect screen.session.has_quit() and screen.file() == two_rules
}

test "any other key between two presses of Ctrl-C starts their count again" {
  var screen = open(two_rules)
  other = each("j", escape, "\x0c", "\x1a", "\x1b\x03", "\x1b[15~", "é")
  expect screen.press("J{ctrl_c}{other}{ctrl_c}").contains("Save before quitting?")
  expect not screen.session.has_quit()
}

test "the question about quitting warns when the next Ctrl-C would lose the work" {
  var screen = open(two_rules)
  expect not screen.press("Jq").contains("Another Ctrl-C")
  expect screen.press(ctrl_c).contains("Another Ctrl-C quits without saving.")
  expect not screen.press("j").contains("Another Ctrl-C")
}

test "if the disk is full at quitting, the file is left alone and the program stays open" {
  var screen = open(two_rules)
  screen.disk.free_bytes = 0
  expect screen.press("Jqs").contains("Not saved:") and not screen.session.has_quit()
  expect screen.file() == two_rules and screen.state.has_unsaved_work
}

// Ctrl-C is common here, and so are the keys that open and close boxes. The last few are Esc,
// Ctrl-L, Alt with Ctrl-C, F5 and a paste.
const risky_keys = [
  ctrl_c,
  ctrl_c,
  ctrl_c,
  ctrl_c,
  ctrl_c,
  "q",
  "q",
  "J",
  "o",
  "u",
  "s",
  "d",
  "n",
  "m",
  "?",
  "\r",
  "\t",
  "y",
  escape,
  "\x0c",
  "\x1b\x03",
  "\x1b[15~",
  "\x1b[200~a\x1b[201~",
]

test "unsaved work is only lost by d at the question, or by two presses of Ctrl-C in a row" (
  picks: Picks,
  holds_other_work: Bool,
) {
  var screen = open(`p { top: 0; left: 0 } h1 {} p {}`), previous = "o"
  if holds_other_work { screen.write_file("theirs") }
  var shown = screen.press(previous)
  for pick in picks {
    key = choose(risky_keys, pick)
    is_discarded = key == "d" and shown.contains("Save before quitting?")
    shown = screen.press(key)
    if screen.state.has_unsaved_work {
      expect screen.session.has_quit() == (is_discarded or (key == ctrl_c and previous == ctrl_c))
      if key == ctrl_c and previous != ctrl_c { expect shown.contains("Save before quitting?") }
    } else if key == ctrl_c {
      expect screen.session.has_quit()
    }

    if screen.session.has_quit() { return }
    previous = key
  }
}
