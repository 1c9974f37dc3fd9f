import ./helpers { read_items }

// No sample matches these rules, so nothing that goes wrong with them would change a look.
fn accepts(upper: Str, lower: Str, merged: Str) -> Bool {
  keeps_all(read_items(merged)[0], read_items(upper)[0], read_items(lower)[0])
}

test "a merged rule may drop a repeated selector or declaration" {
  expect accepts(`a, b { top: 0 }`, `b, i { top: 0 }`, `a, b, i { top: 0 }`)
  expect accepts(`a { top: 0; left: 0 }`, `a { top: 0 }`, `a { left: 0; top: 0 }`)
}

test "a merged rule may not lose, change or add a selector, even with no declarations" {
  body = each(`{ top: 0 }`, `{}`)
  expect not accepts("a {body}", "b {body}", "{each("a", "b", "a, i", "a, b, i", "a b")} {body}")
}

test "a merged rule may not lose a fallback, or change or add a declaration" {
  body = each("top: 1px", "top: 0", "top: 0; top: 1px !important", "top: 0; top: 1px; left: 0")
  expect not accepts(`a { top: 0 }`, `a { top: 1px }`, "a \{ {body} }")
}

test "a merged rule may not give one rule's declarations to the other's selectors" {
  expect not accepts(`a { top: 0 }`, `b { left: 0 }`, `a, b { top: 0; left: 0 }`)
}

test "a merged rule has to have each comment as often as the two rules did" {
  (upper, lower) = (`/*1*/ a { /*2*/ } /*3*/`, `a /*3*/ {}`)
  merged = `/*1*/ a { /*2*/ /*3*/ } /*3*/`
  expect accepts(upper, lower, merged)
  wrong = merged.replace(each("/*1*/", "/*2*/", "/*3*/"), each("", "/*1*/ /*2*/", "/*4*/"))
  expect not accepts(upper, lower, wrong)
  expect not accepts(upper, lower, `/*1*/ a { /*2*/ } /*3*/`)
}

test "in a merged rule, each comment has to belong to the declaration that it did, or still to none" {
  (upper, lower) = ("a \{ /*0*/ top: 0; /*1*/ }", "a \{\n/*2*/\nleft: 0 }")
  expect accepts(upper, lower, `a { /*0*/ top: 0 /*1*/; left: /*2*/ 0 }`)
  wrong = each(
    "/*0*/ top: 0; left: 0; /*1*/ /*2*/",
    "/*0*/ top: 0; /*1*/ /*2*/\nleft: 0",
    "/*0*/ top: 0; /*1*/ left: 0;\n/*2*/\n",
    "\n/*0*/\ntop: 0; /*1*/ left: 0; /*2*/",
  )

  expect not accepts(upper, lower, "a \{ {wrong} }")
}

test "a merged rule has to be one that's understood" {
  expect not accepts(`a {}`, `a {}`, each(`a[href] {}`, "/* */"))
}
