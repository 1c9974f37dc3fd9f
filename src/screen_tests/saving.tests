// What s writes, and when it asks first.
import ./screens { open, turned_around, two_rules }

test "the title says when there's unsaved work, and s saves it" {
  var screen = open(two_rules)
  expect screen.press("J").contains("2 rules, not saved")
  expect not screen.press("u").contains("not saved")
  expect not screen.press("Us").contains("not saved") and screen.file() == turned_around
  expect screen.press("us").contains("Saved site.css") and screen.file() == two_rules
}

test "a comment is saved at the end of its own rule's line, and not before the next rule" {
  var screen = open(".a\{color:red} /* one */\n.b\{top:0} .c\{left:0}\n")
  expect screen.save("J") == ".b\{top:0}\n.a\{color:red} /* one */\n.c\{left:0}\n"
}

test "s makes the file again if it has gone" {
  var screen = open(two_rules)
  _ = screen.disk.files.swap_remove("site.css")
  expect screen.save("J") == turned_around
}

test "a file that someone else has changed is only replaced after y" {
  var screen = open(two_rules)
  screen.write_file("theirs")
  expect screen.press("Js").contains("Replace the file?")
  expect screen.press("nqs").contains("Replace the file?") and not screen.session.has_quit()
  expect screen.file() == "theirs"
  expect screen.press("y").contains("Saved") and screen.file() == turned_around
}
