// Puts the declarations of rules in alphabetical order, unless that would change what a rule sets.
import ./contents { comments_of }
import ./rules { Declaration, Rule }
import ./sheets { Entry, Item }
import ./sorted_text

// Why a rule can't be put in order.
pub type Refusal = kept | change(property: Text, from: Text, to: Text)

// How many rules changed, and a reason for each that couldn't be put in order.
pub data Report { sorted: Size = 0, refusals: List<Refusal> = [] }

// Sorts each rule among the items from `start` to `end`.
pub fn sort(edit items: List<Entry>, start: Size, end: Size, newline: Str) -> Report {
  require start <= end <= items.size

  var report = Report {}
  for at in start..end {
    match attempt(items[at], newline) {
      :in_order => {}
      :refused(refusal) => report.refusals.push(refusal)
      :sorted(item) => {
        items[at] = item
        report.sorted += 1
      }
    }
  }

  report
}

type Attempt = in_order | refused(Refusal) | sorted(Entry)

fn attempt(item: Entry, newline: Str) -> Attempt {
  if item.kind is :kept(_) { return :refused(:kept) }
  :rule(rule) = item.kind else return :in_order
  if is_in_order(rule.declarations) { return :in_order }

  // Reading the new text back means that what's checked is what will be saved.
  source = sorted_text.of_rule(item.source, newline)
  reread = rule.with_body(sheets.head_and_body(source).1) catch _ {
    panic("a sorted rule is still understood")
  }

  if reread.declarations != rule.declarations.sorted_by(each => each.sort_key()) {
    panic("a sorted rule has the same declarations, in order")
  }

  if find_change(rule, reread) is some(change) { return :refused(change) }
  sorted = Frozen.of(Item { ..item.value, kind: :rule(reread), source })
  if comments_of(sorted).sorted() != comments_of(item).sorted() {
    panic("a sorted rule has the same comments")
  }

  :sorted(sorted)
}

fn is_in_order(declarations: [Declaration]) -> Bool {
  every at in 1..declarations.size {
    declarations[at - 1].sort_key() <= declarations[at].sort_key()
  }
}

// Order decides between declarations that overlap, as `margin` and `margin-top` do. This doesn't
// ask whether a sample would show the change, since the rule styles the rest of the site too.
fn find_change(before: Rule, after: Rule) -> Refusal? {
  for property in before.settings.keys() + after.settings.keys() {
    from = before.settings.get(property) else panic("both set the same properties")
    to = after.settings.get(property) else panic("both set the same properties")
    if from != to { return :change(property, from.value, to.value) }
  }

  none
}
