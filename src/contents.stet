// All that a sheet says, whether or not it styles a sample. Tidying may not lose any of it, add to
// it, or carry it past a rule that isn't understood.
part proofs/contents

import ./layout
import ./moves { is_safe_move, moved, traded }
import ./rules { Declaration, Rule }
import ./selectors { Selector }
import ./sheets { Entry }
import ./tokens

// Headings aren't here, since there are commands to add and remove them.
pub type Content =
  | kept(lead: Text, source: Text, trail: Text)
  | selector(Selector)
  | declaration(Selector, Declaration)
  | comment(Text)
  | owned_comment(OwnedComment)

// A comment, and the declaration that it belongs to by the rule in layout.stet. In
// `p { TOP:0; /* flush */ }`, those are `/* flush */` and `top: 0`.
pub data OwnedComment { comment: Text, declaration: Text }

pub OwnedComment is Ordered

// Every comment above an item, inside it or after it.
pub fn comments_of(item: Entry) -> List<Text> { tokens.comments_in(item.text()) }

// Those of an item's comments that belong to a declaration.
pub fn owned_comments_of(item: Entry) -> List<OwnedComment> {
  if item.kind is not :rule(_) or not item.source.contains("/*") { return [] }
  (places, _) = layout.split_into_places(sheets.head_and_body(item.source).1)
  places.flat_map(place => {
    place.occupant()
      .comments()
      .map(comment => OwnedComment { comment, declaration: place.parsed().text() })
  })
}

fn selects(item: Entry, selector: Selector) -> Bool {
  item.kind is :rule(rule) and rule.selectors.has(selector)
}

fn declares(item: Entry, declaration: Declaration) -> Bool {
  item.kind is :rule(rule) and rule.declarations.has(declaration)
}

pub spec fn count_in(item: Entry, content: Content) -> Int {
  claim result >= 0

  if item.is_heading() { return 0 }
  is_there = match content {
    :comment(text) => return copies(comments_of(item), text)
    :owned_comment(owned) => return copies(owned_comments_of(item), owned)
    :kept(lead, source, trail) =>
      item.is_kept() and item.lead == lead and item.source == source and item.trail == trail
    :selector(selector) => selects(item, selector)
    :declaration(selector, declaration) => selects(item, selector) and declares(item, declaration)
  }

  if is_there { 1 } else { 0 }
}

// The rules that aren't understood cut a sheet into stretches, each of which ends with one of them.
// This counts within the stretch that has `stretch` such rules above it.
pub spec fn tally(items: [Entry], stretch: Int, content: Content) -> Int {
  claim result >= 0

  last = items.last() else return 0
  above = items[..items.size - 1]
  is_in_stretch = above.count(item => item.is_kept()) == stretch
  tally(above, stretch, content) + if is_in_stretch { count_in(last, content) } else { 0 }
}

// A merge may drop the repeat of a selector or a declaration, but of nothing else.
pub spec fn is_as_much(content: Content, before: Int, after: Int) -> Bool {
  match content {
    :selector(_) | :declaration(_, _) => (before > 0) == (after > 0)
    :kept(_, _, _) | :comment(_) | :owned_comment(_) => before == after
  }
}

pub spec fn same_contents(before: [Entry], after: [Entry]) -> Bool {
  every stretch: Int, content: Content {
    is_as_much(content, tally(before, stretch, content), tally(after, stretch, content))
  }
}

pub spec fn holds_both(merged: Entry, upper: Entry, lower: Entry) -> Bool {
  not merged.is_kept() and not upper.is_kept() and not lower.is_kept() and every content: Content {
    is_as_much(
      content,
      count_in(upper, content) + count_in(lower, content),
      count_in(merged, content),
    )
  }
}

// Whether `merged` has every selector, declaration and comment of the two rules, and no other, with
// each comment belonging to the declaration that it did.
pub fn keeps_all(merged: Entry, upper: Entry, lower: Entry) -> Bool {
  claim if result { holds_both(merged, upper, lower) }

  :rule(both) = merged.kind else return false
  :rule(first) = upper.kind else return false
  :rule(second) = lower.kind else return false
  has_same_statements(both, first, second)
    and adds_up(comments_of(merged), comments_of(upper), comments_of(lower))
    and adds_up(owned_comments_of(merged), owned_comments_of(upper), owned_comments_of(lower))
}

fn has_same_statements(both: Rule, first: Rule, second: Rule) -> Bool {
  declarations = both.declarations + first.declarations + second.declarations
  (both.selectors + first.selectors + second.selectors).all(selector => {
    in_both = both.selectors.has(selector)
    in_first = first.selectors.has(selector)
    in_second = second.selectors.has(selector)
    in_both == (in_first or in_second) and declarations.all(declaration => {
      both.declarations.has(declaration)
        == ((in_first and first.declarations.has(declaration))
          or (in_second and second.declarations.has(declaration)))
    })
  })
}

fn copies<T: Equal>(list: [T], one: T) -> Int { list.count(each => each == one) }

fn adds_up<T: Equal + Copy>(both: [T], first: [T], second: [T]) -> Bool {
  claim if result {
    every one: T {
      copies(both, one) == copies(first, one) + copies(second, one)
    }
  }

  (both + first + second).all(one => copies(both, one) == copies(first, one) + copies(second, one))
}
