import ./helpers { choose }

fn values(property: Str, value: Str) -> List<Text> {
  (expand(property, value) else panic("{property} is unknown")).map(((_, share)) => copy share)
}

test "a longhand or a custom property sets just itself" {
  name = each("color", "margin-top", "--Brand")
  expect expand(name, "1 2") == [(name, "1 2")]
}

test "a box's values go to its top, right, bottom and left" {
  expect expand("inset", "1 2 3 4")
    == [("top", "1"), ("right", "2"), ("bottom", "3"), ("left", "4")]
  expect values("margin", "1 2 3") == ["1", "2", "3", "2"]
  expect values("padding", "1 2") == ["1", "2", "1", "2"]
  expect values("border-color", "red") == ["red", "red", "red", "red"]
}

test "a value that isn't taken apart stays whole, and names its shorthand" {
  expect values("margin", "var(--a) 0")[0] == "var(--a) 0 (by margin)"
  expect expand("flex-flow", "row")
    == [("flex-direction", "row (by flex-flow)"), ("flex-wrap", "row (by flex-flow)")]
}

const box_values = ["0", "1em", "-15px", "+2px", ".5em", "1.5rem", "5%", "auto", "red", "#fff"]

// For one to four values, which of them goes to the top, right, bottom and left.
const value_by_side = [[0, 0, 0, 0], [0, 1, 0, 1], [0, 1, 2, 1], [0, 1, 2, 3]]

// Whether a browser still reads two values if there's no space between them.
fn can_touch(left: Str, right: Str) -> Bool {
  left.ends_with("%")
    or right[0] is '+' | '#'
    or (right[0] == '.' and left != "0")
    or (right[0] == '-' and left == "0")
}

// A pick for each value, and whether the space before it is left out.
type BoxValues = List<(u8, Bool)> where 1 <= it.size <= 4

test "however a box's values are spaced, each side gets its own or the value stays whole" (
  drawn: BoxValues,
) {
  given = drawn.map(((pick, _)) => choose(box_values, pick))
  var text = ""
  for at, (_, is_minified) in drawn {
    if at > 0 and not (is_minified and can_touch(given[at - 1], given[at])) { text.add(" ") }
    text.add(given[at])
  }

  own = value_by_side[given.size - 1].map(at => "{given[at]}")
  expect values("margin", given.join(" ")) == own
  expect values("margin", text) == own
    or values("margin", text) == List.filled(4, "{text} (by margin)")
}

expect expand("word-wrap", "normal") == [("overflow-wrap", "normal")]

test "a property that might overlap others is unknown" {
  expect expand(each("all", "margin-inline", "-webkit-transition", "grid", "colour"), "0") is none
}

test "each property has one role" {
  for name, _ in shorthand_parts { expect not longhands.has(name) }
  for name in standalone.words() {
    expect not shorthand_parts.any((_, parts) => parts.has(name))
  }
}

test "a shorthand sets the longhands that are named after it, apart from the known exceptions" {
  exceptions =
    "flex-direction flex-wrap outline-offset overflow-wrap border-collapse border-spacing"
  for shorthand, parts in shorthand_parts {
    for name in longhands {
      if name.starts_with("{shorthand}-") and not name.ends_with("-radius") {
        expect parts.has(name) or exceptions.words().has(name)
      }
    }
  }
}
