// Compares the program with the plain model of a visitor, on generated sheets.
import ./helpers { choose }
import ./merges
import ./moves { Stop }
import ./offers
import ./outline
import ./reach
import ./visitor { Doing, Effect, look }
import ./wording

// Each % is a state. Most of these are equally specific, so that there are many ties.
const shapes = [
  "a%", "a%", "*% a", "*% > a", "a% *", "div > *%", "a.b", "a%%", "*% a%", "*% *% a", "#x% *",
  "#x > * *%", "a%::before", "*% a::before", "a%::after", "a",
]

const states = [":link", ":visited", ":hover", ":focus", ":active"]

const bodies = [
  "top:0", "top:1", "top:2", "left:0", "top:1;left:1", "left:2;top:2", "top:3!important",
]

data Pattern { shape: u8, states: [u8; 2] }
data Line { kind: u8, first: Pattern, second: Pattern, body: u8 }

// A sheet only uses the first few shapes, and the fewer it uses, the more of its rules compete.
type Variety = Int where 1 <= it <= 16

fn Pattern.text(self, variety: Variety) -> Text {
  pieces = choose(shapes[..variety], @shape).split('%').list()
  var text = "{pieces[0]}"
  for at, piece in pieces[1..] { text.add("{choose(states, @states[at])}{piece}") }
  text
}

fn Line.text(self, variety: Variety) -> Text {
  body = choose(bodies, @body)
  match @kind % 4 {
    0 | 1 => "{@first.text(variety)}\{{body}}"
    2 => "{@first.text(variety)}, {@second.text(variety)}\{{body}}"
    else => "/*==S*/"
  }
}

fn load(variety: Variety, lines: [Line]) -> List<Entry> {
  sheets.parse(lines.map(line => line.text(variety)).join("\n"), outline.parse(visitor.page)).items
}

fn modeled(items: [Entry]) -> List<Frozen<List<Effect>>> {
  items.map(item => Frozen.of(visitor.effects(item.source)))
}

fn sample_named(name: Str) -> Int { visitor.names.find(name) else panic("{name} isn't a sample") }

// Reads words such as `When a.b is hovered and a.c is focused,`.
fn doing_named(words: [Str]) -> Doing {
  var doing = Doing {}
  for clause in words.chunks(4) {
    sample = sample_named(clause[1])
    match clause[3].trim_suffix(",") {
      "hovered" => doing.pointed = sample
      "active" => doing.pressed = sample
      "focused" => doing.focused = sample
      "visited" => doing.visited.push(sample)
      else => panic("{clause[3]} isn't a state")
    }
  }

  doing
}

// The reason, as it's worded, is true of these two looks, and wouldn't be with fewer states.
fn check_reason(stop: Stop, before: [Int], after: [Int]) {
  reason = wording.merge_reason(outline.parse(visitor.page), stop)
  words = reason.cut_text(", in ").0.words().list()
  [name, "would", "change", property, from, "→", to] =
    words.last_items(7) else panic("{reason} isn't a reason")
  named = doing_named(words[..words.size - 7])
  sample = name.cut(':').0
  expect visitor.doings.has(named) and from != to
  for at, doing in visitor.doings {
    if doing != named and not doing.is_less_than(named) { continue }
    cell = visitor.cell(at, sample_named(sample), name[sample.size..], property.trim_suffix(":"))
    expect (from.to_int() == before[cell] and to.to_int() == after[cell]) == (doing == named)
  }
}

test "a rule or a section reaches just the places that are safe whatever a visitor does" (
  variety: Variety,
  lines: [Line; 7],
) {
  items = load(variety, lines)
  rules = modeled(items)
  before = look(rules)
  for from in 0..items.size {
    (shown, size) = (reach.measure(items, from), reach.selection_size(items, from))
    others = rules[..from] + rules[from + size..]
    after = List.filled_by(
      others.size + 1,
      to => look(others[..to] + rules[from..from + size] + others[to..]),
    )
    for to in shown.top..=shown.end - size { expect after[to] == before }
    if shown.above is some(limit) {
      check_reason(limit.stop, before, after[limit.by])
    } else {
      expect shown.top == 0 or items[from].is_heading()
    }

    if shown.below is some(limit) {
      check_reason(
        limit.stop,
        before,
        after[shown.end + reach.selection_size(items, limit.by) - size],
      )
    } else {
      expect shown.end == items.size
    }
  }
}

test "a merge is made exactly if some place for it is safe whatever a visitor does" (
  variety: Variety,
  lines: [Line; 5],
) {
  items =
    load(variety, [Line { ..lines[0], body: 0 }] + lines[1..] + [Line { ..lines[0], body: 3 }])
  rules = modeled(items)
  before = look(rules)
  for offer in offers.find(items) {
    (first, second) = (offer.pair.first, offer.pair.second)
    others = rules[..first] + rules[first + 1..second] + rules[second + 1..]
    has_safe_place = any at in 0..=others.size {
      look(others[..at] + [copy rules[first], copy rules[second]] + others[at..]) == before
    }

    expect (offer.stop is none) == has_safe_place
    var merged = copy items
    _ = merges.merge(edit merged, offer.pair, outline.parse(visitor.page), "\n")
    expect (merged.size < items.size) == has_safe_place and look(modeled(merged)) == before
  }
}
