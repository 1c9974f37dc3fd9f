import ./outline

fn won(css: Str) -> List<Text> {
  properties_won(sheets.parse(css, outline.parse("a\n  a.inner")).items)
    .map(names => names.join(" "))
}

test "a rule wins a property unless it's always outranked, or tied by a later one" {
  expect won(`a{top:0;left:0} /*==S*/ a{top:1} .inner{left:1} *{top:2}`)
    == ["left", "", "top", "left", ""]
  expect won(`a{top:0} a::before{top:1} a:hover{top:2}`) == ["top", "top", "top"]
}

test "a rule wins nothing if several others beat it between them" {
  css = `.inner{top:0} :link :link{top:1} :visited :visited{top:1} :link :visited{top:1}`
  expect won(css)[0] == "top" and won(css + `:visited :link{top:1}`)[0] == ""
}
