import ./helpers { read_items }
import ./model

fn texts(items: [Entry]) -> List<Text> { items.map(item => item.text()) }

fn sort_all(css: Str) -> (Text, Report) {
  var items = read_items(css)
  report = sort(edit items, 0, items.size, "\n")
  expect items.map(item => copy item.kind)
    == read_items(texts(items).join("\n")).map(item => copy item.kind)
  (texts(items).join(" "), report)
}

test "only the rules that are asked for are sorted, and only those that change are counted" {
  var items = read_items(`p{top:0;left:0} h1{top:0;left:0} p{left:0;top:0} p{} p{top:0;left:0}`)
  expect sort(edit items, 1, 4, "\n") == Report { sorted: 1 }
  expect texts(items).join(" ")
    == `p{top:0;left:0} h1{left:0;top:0} p{left:0;top:0} p{} p{top:0;left:0}`
}

test "the selectors and the comments outside the braces stay as they were" {
  expect sort_all(`/*a*/ H1 ,/*b*/p>a{top:0;left:0} /*c*/`).0
    == `/*a*/ H1 ,/*b*/p>a{left:0;top:0} /*c*/`
}

test "a rule that isn't understood is left alone" {
  css = each(`a[href]{top:0;left:0}`, `p{top:0;all:unset}`, `@import "a";`, `p{top:0;left:0`)
  expect sort_all(css) == (css, Report { refusals: [:kept] })
}

test "a rule is left alone if another value would win in it, whether or not it matches a sample" {
  (body, change): (Str, Refusal) = each(
    ("margin-top:1px;margin:0", :change("margin-top", "0", "1px")),
    ("top:1px;inset:0", :change("top", "0", "1px")),
    ("margin-top:1px!important;margin:0!important", :change("margin-top", "0", "1px")),
    ("line-height:2;font:1em a;color:red", :change("line-height", "1em a (by font)", "2")),
    ("word-wrap:normal;overflow-wrap:anywhere", :change("overflow-wrap", "anywhere", "normal")),
    ("border-top:0;border-color:red", :change("border-top-color", "red", "0 (by border-top)")),
  )

  css = "{each("p", "p:hover::after", ".gone")}\{{body}}"
  expect sort_all(css) == (css, Report { refusals: [change] })
}

test "declarations that overlap are sorted if the same values win" {
  (before, after) = each(
    ("margin:0;margin-top:1px;color:red", "color:red;margin:0;margin-top:1px"),
    ("margin-top:0;margin:0 1px", "margin:0 1px;margin-top:0"),
    ("margin-top:1px!important;margin:0", "margin:0;margin-top:1px!important"),
    ("margin-top:1px;margin:0;margin-top:2px", "margin:0;margin-top:1px;margin-top:2px"),
  )

  expect sort_all("p\{{before}}") == ("p\{{after}}", Report { sorted: 1 })
}

type Body = List<model.Declaration> where it.size <= 6

test "a rule is sorted exactly if the plain model sees no change, and only once" (body: Body) {
  line = model.paragraph_rule(body)
  in_order = model.alphabetical(line)
  is_safe = model.look([in_order]) == model.look([line])
  (after, report) = sort_all(line)
  expect after == if is_safe { in_order } else { line }
  expect report.refusals.is_empty() == is_safe and (report.sorted == 1) == (after != line)
  expect sort_all(after) == (after, Report { refusals: report.refusals })
}
