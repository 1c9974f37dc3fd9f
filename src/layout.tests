import ./helpers { lined }

// The body of the rule at the top of layout.stet.
const example = lined(" /*1*/|  /*2*/|  top: /*3*/ 0 /*4*/; /*5*/|  /*6*/ left: 0;|  /*7*/|")

test "a body is cut into a place for each declaration, and what's left" {
  (places, closing) = split_into_places(example)
  expect places == [
    Place { before: " /*1*/\n  /*2*/\n  ", declaration: "top: /*3*/ 0", after: " /*4*/; /*5*/" },
    Place { before: "\n  /*6*/ ", declaration: "left: 0", after: ";" },
  ]

  expect closing == "\n  /*7*/\n"
}

test "an occupant takes its own comments to another place, and the loose ones stay" {
  [top, left] = split_into_places(example).0 else panic("there are two declarations")
  expect top.occupant() == Occupant {
    above: "  /*2*/\n",
    indent: "  ",
    declaration: "top: /*3*/ 0",
    before_semicolon: " /*4*/",
    after_semicolon: " /*5*/",
  }

  expect top.loose_comments() == ["/*1*/"] and left.loose_comments() == ["/*6*/"]
  expect top.filled(left.occupant(), "\n") == lined(" /*1*/|  left: 0;")
  expect left.filled(top.occupant(), "\n") == lined("|  /*2*/|  /*6*/ top: /*3*/ 0 /*4*/; /*5*/")
}
