// How far the selection is shown to reach, and the keys that move it.
import ../helpers { choose_each, lined }
import ./screens { down, note_page, open, order_after, screen_after, tour_order }

test "a rule's reach is drawn, with the element that would change beyond it" {
  screen = screen_after(down)
  for expected in [
    "┃ 1 ",
    "● 2   .note           color: gray",
    "┃ 4 ",
    "✗ 5   .warning",
    "•  p.note ",
    "✗  p.note.warning",
    "↑ No rules to pass",
    "↓ Safe past 1 rule, but not .warning (#5):",
    "p.note.warning would change color: red → gray, in main",
  ] {
    expect screen.contains(expected)
  }
}

test "a rule that isn't understood says why, and limits its neighbors" {
  expect screen_after(down.repeat(6)).contains("because the selector “a[href]” isn't just tags")
  expect screen_after(down.repeat(7)).contains("↑ Can't pass a[href] (#7):")
}

test "J and K move a rule one place, and the brackets as far as it can go" {
  moved_once = "Text | h1 | .note | Alerts | .warning | .note | a[href] | table"
  expect order_after(each("jJ", "jjK", "j\x1b[1;2B", "jjjkkJ")) == moved_once
  expect order_after("j]") == "Text | h1 | Alerts | .note | .warning | .note | a[href] | table"
  expect order_after("jjjjj[") == ".note | Text | .note | h1 | Alerts | .warning | a[href] | table"
}

test "an unsafe move is refused, with its reason" {
  expect order_after("j]J") == order_after("j]")
  expect screen_after("j]J").contains("Not moved: p.note.warning would change color: red → gray")
  expect order_after("jjjjjJ") == tour_order
  expect screen_after("jjjjjJ").contains("Not moved: nothing moves past a rule that isn't")
  expect screen_after("jjjjjjK").contains("Not moved: a rule that isn't understood stays where")
  expect screen_after("J").contains("Not moved: p.note.warning would change color")
}

test "u undoes a move, and U does it again" {
  expect order_after("jJJuu") == tour_order and order_after("jJJuuU") == order_after("jJ")
  expect screen_after("jJu").contains("● 2 ") and screen_after("u").contains("Nothing to undo")
}

const plain_items = [`p{top:0}`, `p{top:1px}`, `a{}`, "@x;", "/* c */", "/*==S*/", "/*==T*/"]

type FewPicks = List<u8> where 1 <= it.size <= 7

test "any selection says that there are no rules to pass exactly if there are none that way" (
  picks: FewPicks,
) {
  lines = choose_each(plain_items, picks)
  var screen = open(lines.join("\n\n"), note_page)
  for at, line in lines {
    shown = screen.press(if at == 0 { "" } else { "j" })
    if line == "@x;" { continue }  // It says that it can't move at all.
    below = lines[at + 1..]
    own = if line.contains("==") {
      below.find_where(each => each.contains("==")) else below.size
    } else {
      0
    }

    // A section that holds a rule that isn't understood says that it can't pass even an empty one.
    is_pinned = below[..own].any(each => each == "@x;")
    for (arrow, others) in [("↑", lines[..at]), ("↓", below[own..])] {
      has_no_rules = others.all(each => each.starts_with("/*"))
      is_blocked = is_pinned and others.any(each => each.contains("=="))
      expect shown.contains("{arrow} No rules to pass") == (has_no_rules and not is_blocked)
    }
  }
}

test "w says that a rule that isn't understood stays where it is" {
  var screen = open(lined(`p{top:0}|a{top:0}|@x;|`), note_page)
  shown = screen.press("jjw")
  expect screen.state.dialog is some(:reading("@x; (#3)", _)) and shown.contains("╭ @x; (#3) ")
  expect shown.contains("↑ Can't pass a (#2):") and shown.contains("↓ No rules to pass")
  expect shown.contains("a rule that isn't understood stays where it is")
}
