import ./helpers { lined, read_items }

fn bodies(css: Str) -> Text {
  items = read_items(css)
  join_bodies(items[0].value, items[1].value, "\n")
}

fn heads(css: Str) -> Text {
  items = read_items(css)
  join_selectors(items[0].value, items[1].value, "\n")
}

test "two rules on one line each make a rule on one line" {
  expect bodies(`p { top: 0 } P{left:0;}`) == `p { top: 0; left:0; }`
  expect bodies(`p {} p { top: 0 }`) == `p { top: 0; }`
}

test "a tall rule keeps its indent" {
  expect bodies("p \{ top: 0 }\np \{\n\tleft: 0;\n\tright: 0\n}")
    == "p \{\n\ttop: 0;\n\tleft: 0;\n\tright: 0;\n}"
}

test "a repeated declaration is written once, and an overridden one stays" {
  expect bodies(`p { top: 0; color: red } p { color: blue; TOP:0 }`)
    == `p { color: red; color: blue; TOP:0; }`
}

test "a selector that both rules have is written once" {
  expect heads(`h1, p { top: 0 } P, .note{top:0}`) == `h1, p, .note { top: 0 }`
  expect heads("h1,\nh2 \{\n  top: 0\n}\np \{ top: 0 }") == "h1,\nh2,\np \{\n  top: 0\n}"
}

test "a form feed makes a merged body tall, but doesn't put selectors on lines of their own" {
  expect bodies("p \{\x0c\ttop: 0 } p \{ left: 0 }") == "p \{\n  top: 0;\n  left: 0;\n}"
  expect heads("h1,\x0ch2 \{ top: 0 } p \{ top: 0 }") == "h1,\x0ch2, p \{ top: 0 }"
}

test "a merged rule has every comment of both" {
  css = "/*1*/ p /*2*/ \{ top: 0 /*3*/ } /*4*/\n/*5*/ p /*6*/ \{ top: 0; /*7*/ } /*8*/"
  expect bodies(css) == `/*1*/ /*5*/ p /*2*/ { /*6*/ top: 0; /*3*/ /*7*/ } /*4*/ /*8*/`
  expect heads(css) == `/*1*/ /*5*/ p /*2*/ { /*6*/ top: 0 /*3*/ /*7*/ } /*4*/ /*8*/`
}

// Joins two bodies in which each | is a line break, under one selector or under two.
fn joined(upper: Str, lower: Str, selector: Str = "p") -> Text {
  css = lined("p \{{upper}}|{selector} \{{lower}}")
  sheets.head_and_body(if selector == "p" { bodies(css) } else { heads(css) }).1.replace("\n", "|")
}

test "stripping a body sets aside its repeats' comments, and the loose ones at its ends" {
  body = lined(" /*1*/|  /*2*/|  top: /*3*/ 0 /*4*/; /*5*/|  /*6*/ left: 0;|  /*7*/|")
  top = Declaration { property: "top", value: "0", is_important: false }
  stripped = strip(body, repeats: [top])
  expect stripped.text == lined("|  /*6*/ left: 0;")
  expect stripped.repeats.get(top)?.comments() == ["/*2*/", "/*3*/", "/*4*/", "/*5*/"]
  expect stripped.opening == ["/*1*/"] and stripped.loose == ["/*7*/"]
}

test "the earlier rule's comments come first, wherever each copy had them" {
  (upper, lower, expected) = each(
    ("|  /*1*/|  top: 0;|", "|  /*2*/|  top: 0;|", "|  /*1*/|  /*2*/|  top: 0;|"),
    ("|  /*1*/|  top: 0;|", "|  top: 0; /*2*/|", "|  /*1*/|  top: 0; /*2*/|"),
    ("|  top: 0; /*1*/|", "|  /*2*/|  top: 0;|", "|  top: 0; /*1*/ /*2*/|"),
    (" top: 0; /*1*/ ", " top: /*2*/ 0; ", " top: 0; /*1*/ /*2*/ "),
    (" top: /*1*/ 0; ", " top: 0 /*2*/; ", " top: /*1*/ 0; /*2*/ "),
  )

  expect joined(upper, lower, each("p", "a")) == expected
}

test "the copy of a repeat that stays keeps its spelling" {
  expect joined(" top: 0 /*1*/", "TOP:0") == " TOP:0; /*1*/ "
  expect joined(" top: 0 ", "TOP:0 /*2*/", "a") == " top: 0 /*2*/ "
}

test "a comment that had a line of its own still has one after a merge" {
  expect joined(" top: 0; left: 0 ", "|  top: 0;|  /*2*/|  left: 0|", "a")
    == " top: 0;|  /*2*/|  left: 0 "
}

test "a comment that belongs to no declaration still has none after a merge" {
  upper = " /*1*/|  top: 0;|  /*2*/|"
  expect joined(upper, " /*3*/|  left: 0;|  /*4*/|")
    == " /*1*/ /*3*/|  top: 0;|  left: 0;|  /*2*/|  /*4*/|"
  expect joined(upper, " /*3*/|  top: 0;|  /*4*/|", "a")
    == " /*1*/ /*3*/|  top: 0;|  /*2*/|  /*4*/|"
  expect joined(" top: 0 ", " /*3*/ left: 0 ") == "|  top: 0;|  /*3*/ left: 0;|"
  expect joined(" top: 0 ", " /*3*/ ") == " /*3*/ top: 0; "
}

test "a repeat doesn't take away the semicolon that ends the declaration before it" {
  expect joined("|  top: 0|  ; left: 0; color: red|", "left: 0")
    == "|  top: 0; color: red;|  left: 0;|"
}
