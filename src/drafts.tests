// Draws rules with comments in every position, and reads plainly whose comment is whose. It calls
// nothing of the program's.
//
// A draft is written as a *pattern*, in which each # stands for a comment and each | for a line
// break. `numbered` and `lined` turn that into CSS.
import ./helpers { choose }

const heads = ["p", "a", "a, p", "P #,|a", "a,#a", "a, .note"]

const befores = [
  "", " ", " ", "|  ", "|  ", "||\t", "|  #|  ", "|#|", "|# #||", "| #|| ", "#", " #|", "|# ",
  "|; #|",
]

const afters = [";", ";", " ;", ";;", "|;", "; #", "#;", " #; #", " #|;", "|#|;"]
const endings = ["", " ", "|", " #", "|#|", "|# "]

// Each number is a pick.
pub data Statement { before: u8, declaration: u8, after: u8 }

pub type Statements = List<Statement> where it.size <= 9

pub data Draft {
  head: u8,
  statements: Statements,
  ending: u8,
  drops_semicolon: Bool,
  has_comments_outside: Bool,
}

// One of these choices for each statement. Each test has its own, to suit what it compares.
pub fn Draft.declarations(self, choices: [Str]) -> List<Text> {
  @statements.map(statement => "{choose(choices, statement.declaration)}")
}

// Puts the declarations between braces, with this draft's spacing and comments for as many
// statements as it has.
pub fn Draft.block(self, declarations: [Text]) -> Text {
  var text = ""
  for at, declaration in declarations {
    text.add(match @statements.get(at) {
      some(own) => "{choose(befores, own.before)}{declaration}{choose(afters, own.after)}"
      none => " {declaration};"
    })
  }

  "\{{if @drops_semicolon { text.trim_suffix(";") } else { text[..] }}{choose(endings, @ending)}}"
}

pub fn Draft.rule(self, declarations: [Text]) -> Text {
  rule = "{choose(heads, @head)} {@block(declarations)}"
  if @has_comments_outside { "#|{rule} #" } else { rule }
}

// Makes each # a comment with a number of its own.
pub fn numbered(pattern: Str) -> Text {
  parts = pattern.split('#').list()
  "{parts[0]}" + List.filled_by(parts.size - 1, at => "/*{at}*/{parts[at + 1]}").join("")
}

// Here a word is a comment, a brace, a semicolon, a property with its colon, or a value.
fn words_of(css: Str) -> List<Text> {
  var spread = css.replace("/*", " /*").replace("*/", "*/ ").replace(":", ": ")
  for mark in [";", "\{", "}"] { spread = spread.replace(mark, " {mark} ") }
  spread.words().map(word => "{word}")
}

fn is_comment(word: Str) -> Bool { word.starts_with("/*") }

// Each declaration without its spaces and comments, as in `top:0`. A value has to be one word.
pub fn declarations_in(css: Str) -> List<Text> {
  words = words_of(css).filter(word => not is_comment(word))
  var found = List<Text>()
  for at, word in words {
    if word.ends_with(":") { found.push(word + words[at + 1]) }
  }

  found
}

// `owner` is the declaration that the comment belongs to, in lower case, or "" if it has none.
pub data Reading { owner: Text, comment: Text, has_own_line: Bool }

// Reads every comment. They're sorted by owner, and those of one declaration stay in their order.
pub fn comments_by_owner(css: Str) -> List<Reading> {
  var found = List<Reading>(), waiting = List<Text>()
  var upcoming = declarations_in(css).reversed(), latest = "", awaits_value = false
  for line in css.lines() {
    words = words_of(line)
    var owner = ""
    for word in words {
      if words.all(each => is_comment(each)) {
        waiting.push(word)
      } else if is_comment(word) {
        found.push(Reading { owner, comment: word, has_own_line: false })
      } else if word.ends_with(":") or word == "}" {
        latest = if word == "}" {
          ""
        } else {
          upcoming.pop()?.lower_ascii() else panic("it's listed")
        }

        (owner, awaits_value) = (latest, word != "}")
        for comment in replace(edit waiting, []) {
          found.push(Reading { owner, comment, has_own_line: true })
        }
      } else if awaits_value {
        (owner, awaits_value) = (latest, false)
      }
    }
  }

  found.sorted_by(each => (each.owner[..], if each.owner == "" { each.comment[..] } else { "" }))
}

test "the plain reading gives a comment to the declaration on its line, or else the one below" {
  readings = comments_by_owner(numbered("p \{ #\n#\ntop:#\n0 #; #\n# left:1\n#\n}"))
  expect readings.map(each => each.owner + each.comment)
    == ["/*0*/", "/*5*/", "/*6*/", "top:0/*1*/", "top:0/*2*/", "top:0/*3*/", "top:0/*4*/"]
  expect readings.filter(each => each.has_own_line).map(each => copy each.comment)
    == ["/*6*/", "/*1*/"]
}
