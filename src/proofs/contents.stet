part of contents

spec fn kept_count(items: [Entry]) -> Int { items.count(item => item.is_kept()) }

proof fn joined_tally(upper: [Entry], lower: [Entry], stretch: Int, content: Content) {
  claim tally(upper + lower, stretch, content)
    == tally(upper, stretch, content) + tally(lower, stretch - kept_count(upper), content)

  if not lower.is_empty() {
    joined_tally(upper, lower[..lower.size - 1], stretch, content)
  }
}

// A run of items can be replaced by another that says the same.
proof fn replacement_keeps(above: [Entry], before: [Entry], after: [Entry], below: [Entry]) {
  require kept_count(before) == kept_count(after) and same_contents(before, after)
  claim same_contents(above + before + below, above + after + below)

  prove every stretch: Int, content: Content {
    is_as_much(
      content,
      tally(above + before + below, stretch, content),
      tally(above + after + below, stretch, content),
    )
  } by {
    joined_tally(above, before, stretch, content)
    joined_tally(above, after, stretch, content)
    joined_tally(above + before, below, stretch, content)
    joined_tally(above + after, below, stretch, content)
  }
}

proof fn trade_keeps(items: [Entry], start: Int, middle: Int, end: Int) {
  require 0 <= start <= middle <= end <= items.size
  require every at in start..end { not items[at].is_kept() }
  claim same_contents(items, traded(items, start, middle, end))

  spec upper = items[start..middle]
  spec lower = items[middle..end]
  replacement_keeps(items[..start], upper + lower, lower + upper, items[end..])
}

pub proof fn safe_move_keeps(items: [Entry], from: Int, size: Int, to: Int) {
  require size >= 0 and 0 <= min(from, to) and max(from, to) + size <= items.size
  require is_safe_move(items, from, size, to)
  claim same_contents(items, moved(items, from, size, to))

  // Either way, the move is a trade with the items that it passes.
  if to < from {
    trade_keeps(items, to, from, from + size)
  } else if to > from {
    trade_keeps(items, from, from + size, to + size)
  }
}

pub proof fn heading_holds_nothing(items: [Entry], at: Int) {
  require 0 <= at < items.size and items[at].is_heading()
  claim same_contents(items, items[..at] + items[at + 1..])

  replacement_keeps(items[..at], [items[at]], [], items[at + 1..])
}

pub proof fn merging_keeps(items: [Entry], at: Int, merged: Entry) {
  require 0 <= at < items.size - 1 and holds_both(merged, items[at], items[at + 1])
  claim same_contents(items, items[..at] + [merged] + items[at + 2..])

  spec pair = [items[at], items[at + 1]]
  replacement_keeps(items[..at], pair, [merged], items[at + 2..])
}

pub proof fn rewriting_keeps(items: [Entry], at: Int, rewritten: Entry) {
  require 0 <= at < items.size and not items[at].is_kept() and not rewritten.is_kept()
  require every content: Content { count_in(rewritten, content) == count_in(items[at], content) }
  claim same_contents(items, items[..at] + [rewritten] + items[at + 1..])

  replacement_keeps(items[..at], [items[at]], [rewritten], items[at + 1..])
}
