// Merges two rules that have the same selectors or the same declarations.
part proofs/merges

import ./cascade { bid, looks_same, stronger, winner }
import ./contents { same_contents }
import ./joining
import ./moves { Stop, travel }
import ./outline { Outline }
import ./paring
import ./rules { Declaration, Rule, Setting, fallbacks }
import ./scenes { Scene }
import ./sections { headings }
import ./selectors { Match, Selector, specificity_in }
import ./sheets { Entry }

pub table Likeness  | description: Str {
  same_selectors    | "same selectors"
  same_declarations | "same declarations"
}

// Two rules that are alike. `first` is above `second`.
pub data Pair { first: Size, second: Size, likeness: Likeness } where first < second

// Where the rules of a pair became neighbors, or why they can't.
pub type Meeting = met(at: Size) | stopped(Stop)

// Makes the two rules one, and returns where it is. If that isn't safe, nothing changes.
pub fn merge(edit items: List<Entry>, pair: Pair, page: Outline, newline: Str) -> Meeting {
  require pair.second < items.size
  claim looks_same(old items, items) and same_contents(old items, items)
  claim identical(headings(items), headings(old items))
  claim if result is :stopped(_) { identical(items, old items) }

  // Only the items from one rule to the other are touched, and all of those are understood.
  claim if result is :met(at) {
    pair.first <= at < pair.second
      and items.size == (old items).size - 1
      and identical(items[..pair.first], (old items)[..pair.first])
      and identical(items[pair.second..], (old items)[pair.second + 1..])
      and every between in pair.first + 1..pair.second { not (old items)[between].is_kept() }
  }

  var draft = copy items
  meeting = bring_together(edit draft, pair)
  :met(at) = meeting else return meeting
  (upper, lower) = (draft[at].value, draft[at + 1].value)
  css = match pair.likeness {
    :same_selectors => joining.join_bodies(upper, lower, newline)
    :same_declarations => joining.join_selectors(upper, lower, newline)
  }

  // Reading the new text back means that what's checked is what will be saved.
  merged = read_back(css, upper.gap, page)
  replace_pair(edit draft, at, merged)
  items = draft
  meeting
}

// Returns why `merge` would refuse, or none if it's safe.
pub fn check(items: [Entry], pair: Pair) -> Stop? {
  var draft = copy items
  if bring_together(edit draft, pair) is :stopped(stop) { stop } else { none }
}

fn read_back(css: Str, gap: Str, page: Outline) -> Entry {
  parsed = sheets.parse(css, page).items
  [item] = parsed else panic("a merged rule is one item")
  Frozen.of(sheets.Item { ..item.value, gap })
}

// They meet at the first rule if they can, or else at the second, or else in between.
fn bring_together(edit items: List<Entry>, pair: Pair) -> Meeting {
  require pair.second < items.size
  claim looks_same(old items, items) and same_contents(old items, items)
  claim items.size == (old items).size
  claim (old items)[pair.first].is_heading()
    or (old items)[pair.second].is_heading()
    or identical(headings(items), headings(old items))

  claim every at in 0..items.size {
    pair.first <= at <= pair.second or identical(items[at], (old items)[at])
  }

  claim if result is :met(at) {
    pair.first <= at < pair.second
      and identical(items[at], (old items)[pair.first])
      and identical(items[at + 1], (old items)[pair.second])
      and every between in pair.first + 1..pair.second { not (old items)[between].is_kept() }
  }

  spec are_rules = not items[pair.first].is_heading() and not items[pair.second].is_heading()
  var raised = copy items
  if travel(edit raised, pair.second, pair.first + 1).stop is none {
    // Only a rule has moved, here as below.
    prove if are_rules { identical(headings(raised), headings(items)) } by {
      sections.move_keeps_headings(items, pair.second, pair.first + 1)
    }

    items = raised
    return :met(pair.first)
  }

  at = travel(edit items, pair.first, pair.second - 1).reached
  spec lowered = items
  trip = travel(edit items, pair.second, at + 1)
  prove if are_rules { identical(headings(items), headings(old items)) } by {
    sections.move_keeps_headings(old items, pair.first, at)
    sections.move_keeps_headings(lowered, pair.second, trip.reached)
  }

  stop = trip.stop else return :met(at)
  :stopped(paring.simplest(stop, items, at + 1, trip.reached, trip.reached + 1))
}

fn replace_pair(edit items: List<Entry>, at: Size, merged: Entry) {
  require at < items.size - 1
  claim looks_same(old items, items) and same_contents(old items, items)
  claim identical(items, (old items)[..at] + [merged] + (old items)[at + 2..])
  claim not (old items)[at].is_heading() and not (old items)[at + 1].is_heading()
  claim identical(headings(items), headings(old items))
  claim keeps_fallback_order(merged, (old items)[at], (old items)[at + 1])

  if not stands_for(merged, items[at], items[at + 1]) { panic("a merged rule does what both did") }
  if not contents.keeps_all(merged, items[at], items[at + 1]) {
    panic("a merged rule says all that both did")
  }

  if not keeps_fallback_order(merged, items[at], items[at + 1]) {
    panic("a merged rule falls back as both did")
  }

  proof contents.merging_keeps(items, at, merged)
  proof replacement_keeps_headings(items, at, merged)
  proof replacement_looks_same(items, at, merged)
  items[at] = merged
  _ = items.remove(at + 1)
}

spec fn bids_as(merged: Entry, upper: Entry, lower: Entry, scene: Scene, property: Str) -> Bool {
  bid(merged, scene, property) == stronger(bid(upper, scene, property), bid(lower, scene, property))
}

// Whether `merged` offers just what the two rules did between them. There are too many scenes to
// try, so this compares what the rules match and what they set.
fn stands_for(merged: Entry, upper: Entry, lower: Entry) -> Bool {
  claim if result {
    every scene: Scene, property: Text { bids_as(merged, upper, lower, scene, property) }
  }

  :rule(both) = merged.kind else return false
  :rule(first) = upper.kind else return false
  :rule(second) = lower.kind else return false
  if first.settings != second.settings and not are_same(first.matches, second.matches) {
    return false
  }

  if not are_same(both.matches, first.matches + second.matches) { return false }
  sets_as(both, first, second)
}

fn are_same(one: [Match], other: [Match]) -> Bool {
  claim if result {
    every scene: Scene { specificity_in(one, scene) == specificity_in(other, scene) }
  }

  one.all(each => other.has(each)) and other.all(each => one.has(each))
}

fn sets_as(both: Rule, first: Rule, second: Rule) -> Bool {
  claim if result {
    every property: Text {
      both.settings.get(property) == joint_setting(first, second, property)
    }
  }

  (both.settings.keys() + first.settings.keys() + second.settings.keys()).all(property => {
    both.settings.get(property) == joint_setting(first, second, property)
  })
}

fn joint_setting(first: Rule, second: Rule, property: Str) -> Setting? {
  earlier = first.settings.get(property) else return second.settings.get(property)
  later = second.settings.get(property) else return earlier
  if earlier.is_important and not later.is_important { earlier } else { later }
}

// Whether each selector gets its competing declarations in the order that it did. The bids can't
// show this for a fallback, or for a selector that matches no sample.
fn keeps_fallback_order(merged: Entry, upper: Entry, lower: Entry) -> Bool {
  :rule(rule) = merged.kind else return false
  own = fallbacks(rule.declarations)
  rule.selectors.all(selector => {
    own == fallbacks(declared_for(selector, upper) + declared_for(selector, lower))
  })
}

fn declared_for(selector: Selector, item: Entry) -> List<Declaration> {
  if item.kind is :rule(rule) and rule.selectors.has(selector) { rule.declarations } else { [] }
}
