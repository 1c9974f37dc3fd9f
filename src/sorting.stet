// Puts the declarations of rules in alphabetical order, unless that would change what a rule sets.
part proofs/sorting

import ./cascade { looks_same, winner }
import ./contents { comments_of, owned_comments_of, same_contents }
import ./rules { Declaration, Rule }
import ./scenes { Scene }
import ./sheets { Entry, Item }
import ./sorted_text

// Why a rule can't be put in order.
pub type Refusal = kept | change(property: Text, from: Text, to: Text)

// How many rules changed, and a reason for each that couldn't be put in order.
pub data Report { sorted: Size = 0, refusals: List<Refusal> = [] }

// `after` is the rule `before` with its declarations in another order, and the same values winning.
spec fn is_reordering(before: Entry, after: Entry) -> Bool {
  before.kind is :rule(was)
    and after.kind is :rule(now)
    and identical(now.selectors, was.selectors)
    and identical(now.matches, was.matches)
    and (every property: Text { now.settings.get(property) == was.settings.get(property) })
    and is_permutation(now.declarations, was.declarations)
    and is_permutation(comments_of(after), comments_of(before))
    and is_permutation(owned_comments_of(after), owned_comments_of(before))
}

spec fn is_alphabetical(item: Entry) -> Bool {
  if item.kind is :rule(rule) {
    listed = rule.declarations
    every at in 1..listed.size {
      listed[at - 1].property.lower_ascii() <= listed[at].property.lower_ascii()
    }
  }
}

// Sorts each rule among the items from `start` to `end`.
pub fn sort(edit items: List<Entry>, start: Size, end: Size, newline: Str) -> Report {
  require start <= end <= items.size
  claim looks_same(old items, items) and same_contents(old items, items)

  // No item changes its place, and only the rules that were asked for change at all.
  claim items.size == (old items).size and every at in 0..items.size {
    identical(items[at], (old items)[at])
      or (start <= at < end and is_reordering((old items)[at], items[at]))
  }

  // Each rule ends up in order, or is refused. If that's so already, nothing changes.
  claim every at in start..end {
    is_alphabetical(items[at]) or attempt(items[at], newline) is :refused(_)
  }

  claim if every at in start..end {
    is_alphabetical((old items)[at]) or attempt((old items)[at], newline) is :refused(_)
  } {
    result.sorted == 0 and identical(items, old items)
  }

  var report = Report {}
  for at in start..end {
    invariant looks_same(old items, items) and same_contents(old items, items)

    match attempt(items[at], newline) {
      :in_order => {}
      :refused(refusal) => report.refusals.push(refusal)
      :sorted(item) => {
        proof reordering_is_harmless(items, at, item)
        items[at] = item
        report.sorted += 1
      }
    }
  }

  report
}

type Attempt = in_order | refused(Refusal) | sorted(Entry)

fn attempt(item: Entry, newline: Str) -> Attempt {
  claim match result {
    :in_order => is_alphabetical(item)
    :refused(_) => true
    :sorted(after) =>
      not is_alphabetical(item) and is_alphabetical(after) and is_reordering(item, after)
  }

  if item.is_kept() { return :refused(:kept) }
  :rule(rule) = item.kind else return :in_order
  if is_in_order(rule.declarations) { return :in_order }

  // Reading the new text back means that what's checked is what will be saved.
  source = sorted_text.of_rule(item.source, newline)
  reread = rule.with_body(sheets.head_and_body(source).1) catch _ {
    panic("a sorted rule is still understood")
  }

  if reread.declarations != rule.declarations.sorted_by(each => each.sort_key()) {
    panic("a sorted rule has the same declarations, in order")
  }

  if find_change(rule, reread) is some(change) { return :refused(change) }
  sorted = Frozen.of(Item { ..item.value, kind: :rule(reread), source })
  if comments_of(sorted).sorted() != comments_of(item).sorted() {
    panic("a sorted rule has the same comments")
  }

  if owned_comments_of(sorted).sorted() != owned_comments_of(item).sorted() {
    panic("a sorted rule's comments belong to the same declarations")
  }

  :sorted(sorted)
}

fn is_in_order(declarations: [Declaration]) -> Bool {
  every at in 1..declarations.size {
    declarations[at - 1].sort_key() <= declarations[at].sort_key()
  }
}

// Order decides between declarations that overlap, as `margin` and `margin-top` do. This doesn't
// ask whether a sample would show the change, since the rule styles the rest of the site too.
fn find_change(before: Rule, after: Rule) -> Refusal? {
  claim if result is none {
    every property: Text {
      after.settings.get(property) == before.settings.get(property)
    }
  }

  for property in before.settings.keys() + after.settings.keys() {
    from = before.settings.get(property) else panic("both set the same properties")
    to = after.settings.get(property) else panic("both set the same properties")
    if from != to { return :change(property, from.value, to.value) }
  }

  none
}
