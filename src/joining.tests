import ./helpers { read_items }

fn bodies(css: Str) -> Text {
  items = read_items(css)
  join_bodies(items[0].value, items[1].value, "\n")
}

fn heads(css: Str) -> Text {
  items = read_items(css)
  join_selectors(items[0].value, items[1].value, "\n")
}

test "two rules on one line each make a rule on one line" {
  expect bodies(`p { top: 0 } P{left:0;}`) == `p { top: 0; left:0; }`
  expect bodies(`p {} p { top: 0 }`) == `p { top: 0; }`
}

test "a tall rule keeps its indent" {
  expect bodies("p \{ top: 0 }\np \{\n\tleft: 0;\n\tright: 0\n}")
    == "p \{\n\ttop: 0;\n\tleft: 0;\n\tright: 0;\n}"
}

test "a repeated declaration is written once, and an overridden one stays" {
  expect bodies(`p { top: 0; color: red } p { color: blue; TOP:0 }`)
    == `p { color: red; color: blue; TOP:0; }`
}

test "a selector that both rules have is written once" {
  expect heads(`h1, p { top: 0 } P, .note{top:0}`) == `h1, p, .note { top: 0 }`
  expect heads("h1,\nh2 \{\n  top: 0\n}\np \{ top: 0 }") == "h1,\nh2,\np \{\n  top: 0\n}"
}

test "every comment is kept" {
  css = "/*1*/ p /*2*/ \{ top: 0 /*3*/ } /*4*/\n/*5*/ p /*6*/ \{ top: 0; /*7*/ } /*8*/"
  expect bodies(css) == `/*1*/ /*5*/ p /*2*/ { top: 0 /*3*/; top: 0; /*7*/ /*6*/ } /*4*/ /*8*/`
  expect heads(css) == `/*1*/ /*5*/ p /*2*/ { top: 0 /*3*/ /*7*/ /*6*/ } /*4*/ /*8*/`
}
