import ./situations { Condition }

fn read(head: Str, body: Str) -> Rule { parse(head, body, outline.parse("main\n  p.note")) }

fn value_of(body: Str, property: Str) -> Text? { read("p", body).settings.get(property)?.value }

test "a rule is read whatever its spacing, comments and case" {
  rule =
    read("H1,/* and */\n main  .note ", "\n COLOR :red ; ; /* x; */--Gap: 1px\n2px ! Important ")
  expect rule.selector_text() == "h1, main .note"
  expect rule.body_text() == "color: red; --Gap: 1px 2px !important"
  condition = Condition {}
  expect rule.matches
    == [Match { specificity: (0, 1, 1), box: :own, condition, elements: BitSet.of([1]) }]
}

test "the later declaration wins within a rule, unless only the earlier is important" {
  expect value_of("margin: 0; margin-top: 1em", "margin-top") == "1em"
  expect value_of("margin-top: 1em; margin: 0", "margin-top") == "0"
  expect value_of("margin: 0 !important; margin-top: 1em", "margin-top") == "0"
  expect value_of("top: 0 !important; top: 1em !important", "top") == "1em"
}

test "punctuation in a string or a url() is just text" {
  expect value_of(`content: "a: b; !important"`, "content") == `"a: b; !important"`
  expect value_of("cursor: url(data:a;b,c)", "cursor") == "url(data:a;b,c)"
}

test "a rule isn't understood if one of its selectors or properties is unknown" {
  expect read("p, a[href]", "color: red") fails :selector("a[href]")
  expect read("p,", "color: red") fails :selector("")
  expect read("p", "color: red; all: unset") fails :property("all")
}

test "a rule isn't understood if browsers might drop one of its declarations" {
  body = each(
    "color",
    "color:",
    "color: red margin: 0",
    "color: red !ie",
    "*zoom: 1",
    `color: red\9`,
    "display: -webkit-box",
    "a \{ color: red }",
  )
  expect read("p", body) fails :declaration(_)
}
