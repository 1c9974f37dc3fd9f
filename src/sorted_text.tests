import ./drafts { Draft, Reading, comments_by_owner, numbered }
import ./helpers { lined }

fn sorted(source: Str) -> Text { of_rule(source, "\n") }

// Sorts a body in which each | is a line break, and checks that CRLF gives the same.
fn sorted_body(body: Str) -> Text {
  after = sorted("p\{{lined(body)}}")
  expect of_rule("p\{{lined(body, "\r\n")}}", "\r\n") == after.replace("\n", "\r\n")
  sheets.head_and_body(after).1.replace("\n", "|")
}

test "names are compared in lower case and in ASCII order, and each stays as it was typed" {
  expect sorted(
    `p { Width : 1px; color: RED !important; --gap: 2px; -webkit-font-smoothing: none; }`
  ) == `p { --gap: 2px; -webkit-font-smoothing: none; color: RED !important; Width : 1px; }`
  expect sorted_body("--B:0;--_:0;--a1:0;--a-b:0;--a:0") == "--_:0;--a:0;--a-b:0;--a1:0;--B:0"
}

test "declarations with the same name keep their order" {
  expect sorted(`a::after{width:0;display:block;content:"a;b:c";display:flex}`)
    == `a::after{content:"a;b:c";display:block;display:flex;width:0}`
  expect sorted_body("top:1px;--a:2;TOP:0;--A:1") == "--a:2;--A:1;top:1px;TOP:0"
}

test "indents, line breaks and semicolons stay where they were" {
  expect sorted_body("|\ttop: 0 ;;||  left: 0; color: red|")
    == "|\tcolor: red ;;||  left: 0; top: 0|"
  expect sorted_body(" ; top: 0|; left: 0|") == " ; left: 0|; top: 0|"
  expect sorted_body(" /* none */ ; ") == " /* none */ ; "
}

test "what's inside a declaration goes with it" {
  expect sorted_body("top /*a*/ : /*b*/|  0;cursor:url(a;b);--x:f(;)")
    == "--x:f(;);cursor:url(a;b);top /*a*/ : /*b*/|  0"
}

test "a comment goes with the declaration that it follows, or else the one below its own line" {
  expect sorted_body(
    " /* callout */|  width: 10em; /* fits */|  /* brand */|  color: red;|  display: block;|  /* more to come */|"
  )
    == " /* callout */|  /* brand */|  color: red;|  display: block;|  width: 10em; /* fits */|  /* more to come */|"
  expect sorted_body("top:0;/*t;*/left:0") == "left:0;top:0/*t;*/"
  expect sorted_body("|top:0; /*t|u*/|/*l|m*/ /*n*/|/*o*/|left:0;|")
    == "|/*l|m*/ /*n*/|/*o*/|left:0;|top:0; /*t|u*/|"
}

test "a comment keeps its side of the semicolon, or goes after it if there was none" {
  expect sorted_body("top:0 /*a*/; /*b*/|left:0;") == "left:0;|top:0 /*a*/; /*b*/"
  expect sorted_body("|top:0;|left:0 /*l*/|") == "|left:0; /*l*/|top:0|"
  expect sorted_body("top:0|;left:0; /*l*/") == "left:0 /*l*/|;top:0;"
}

test "a comment that belongs to no declaration stays where it is" {
  expect sorted_body("/*a*/top:0;|/*b*/ left:0|; /*c*/|/*d*/")
    == "/*a*/left:0;|/*b*/ top:0|; /*c*/|/*d*/"
}

test "blank lines stay, and a declaration that doesn't move is left just as it was" {
  expect sorted_body("|top:0;||/*l*/||left:0;|/*w*/||width:0; /*x*/;")
    == "|/*l*/|left:0;|||top:0;|/*w*/||width:0; /*x*/;"
}

test "a comment still has its own line if its declaration lands in the middle of one" {
  expect sorted_body(" top:0;|  /*l*/|  left:0 ") == "|  /*l*/|  left:0;|  top:0 "
  expect sorted_body("color:red; top:0;|  /*l*/|  left:0") == "color:red;|  /*l*/|  left:0;|  top:0"
}

const names = ["top", "Top", "left", "color", "--a"]

// A declaration's comments, each with whether it has a line of its own.
fn owned_comments(css: Str) -> List<Reading> {
  comments_by_owner(css).filter(each => each.owner != "")
}

test "in any layout, the declarations are put in order and each keeps its own comments" (
  draft: Draft,
) {
  // The value of each declaration is its number, which tells it from others of the same name.
  chosen = draft.declarations(names)
  declarations = List.filled_by(chosen.size, at => "{chosen[at]}:{at}")
  source = numbered(lined("p{draft.block(declarations)}"))

  after = sorted(source)
  expect drafts.declarations_in(after)
    == declarations.sorted_by(text => text.cut(':').0.lower_ascii())
  expect words_in(after).sorted() == words_in(source).sorted()
  expect after.count(";") == source.count(";") and sorted(after) == after
  expect owned_comments(after) == owned_comments(source)
}

fn words_in(css: Str) -> List<Text> {
  css.split_in(ascii_set(" \t\n;/*\{}")).filter(word => word != "").map(word => "{word}")
}
