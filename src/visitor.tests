// A slow, plain reading of states, ids, children and boxes, which tries everything that a visitor
// could do on one small page. It works on a sheet's text, and calls nothing of the program's.

pub const page = "div#x\n  a.b\n    a.c\n  p.b"
pub const names = ["div#x", "a.b", "a.c", "p.b"]

// Each sample, after its ancestors.
const paths: List<List<Int>> = [[0], [0, 1], [0, 1, 2], [0, 3]]
const boxes = ["", "::before", "::after"]
const properties = ["top", "left"]

// The samples that are under the pointer, pressed and focused, and the links that are visited.
pub data Doing {
  pointed: Int? = none,
  pressed: Int? = none,
  focused: Int? = none,
  visited: List<Int> = [],
}

fn all_doings() -> List<Doing> {
  samples: List<Int?> = [none, 0, 1, 2, 3]
  visits: List<List<Int>> = [[], [1], [2], [1, 2]]
  var all = List<Doing>()
  for pointed in samples {
    for pressed in samples {
      for focused in samples {
        for visited in visits { all.push(Doing { pointed, pressed, focused, visited }) }
      }
    }
  }

  all
}

pub const doings = all_doings()

pub fn Doing.puts(self, sample: Int, state: Str) -> Bool {
  match state {
    "hover" => @pointed is some(inner) and paths[inner].has(sample)
    "active" => @pressed is some(inner) and paths[inner].has(sample)
    "focus" => @focused == sample
    "visited" => @visited.has(sample)
    else => names[sample].starts_with("a") and not @visited.has(sample)
  }
}

// Whether it has only some of the other's states.
pub fn Doing.is_less_than(self, other: Doing) -> Bool {
  self != other and every sample in 0..names.size {
    ["hover", "active", "focus", "visited"].all(
      state => other.puts(sample, state) or not @puts(sample, state)
    )
  }
}

// Here a word is `>`, or else one tag, id, class or `*` and then any states.
fn matches(words: [Str], path: [Int], doing: Doing) -> Bool {
  sample = path.last() else return false
  (name, states) = words[words.size - 1].cut(':')
  if name != "*" and not names[sample].contains(name) { return false }
  if states is some(listed) and not listed.split(':').all(state => doing.puts(sample, state)) {
    return false
  }

  outer = words[..words.size - 1]
  if outer.last() == ">" {
    return matches(outer[..outer.size - 1], path[..path.size - 1], doing)
  }

  outer.is_empty() or any depth in 1..path.size { matches(outer, path[..depth], doing) }
}

// A *cell* is a property of one box of one sample, while the visitor does one thing.
pub fn cell(doing: Int, sample: Int, box: Str, property: Str) -> Int {
  in_box = properties.find(property) else panic("{property} isn't in the model")
  in_sample = boxes.find(box) else panic("{box} isn't a box")
  ((doing * names.size + sample) * boxes.size + in_sample) * properties.size + in_box
}

pub data Effect { cell: Int, score: Int, value: Int }

// All that one rule does.
pub fn effects(line: Str) -> List<Effect> {
  (head, some(body)) = line.trim_suffix("}").cut('{') else return []
  var found = List<Effect>()
  for selector in head.split(',') {
    owner = selector.cut_text("::").0
    (words, box) = (owner.words().list(), selector[owner.size..].trim())
    specificity = 1000 * owner.count("#")
      + 10 * (owner.count(".") + owner.count(":"))
      + words.count(word => word[0].is_letter())
    for declaration in body.split(';') {
      [property, rest] = declaration.split(':').list() else continue
      score = specificity + 10_000 * rest.count("!important")
      for at, doing in doings {
        for sample, path in paths {
          if not matches(words, path, doing) { continue }
          found.push(Effect {
            cell: cell(at, sample, box, property.trim()),
            score,
            value: rest[0] - '0',
          })
        }
      }
    }
  }

  found
}

// The winning value in each cell, or -1 if it has none.
pub fn look(rules: [Frozen<List<Effect>>]) -> List<Int> {
  count = cell(doings.size, 0, boxes[0], properties[0])
  var values = List.filled(count, -1), scores = List.filled(count, 0)
  for rule in rules {
    for effect in rule.value {
      if effect.score < scores[effect.cell] { continue }
      (scores[effect.cell], values[effect.cell]) = (effect.score, effect.value)
    }
  }

  values
}
