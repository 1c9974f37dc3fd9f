part of sections

proof fn heading_has_no_effect(items: [Entry], at: Int) {
  require 0 <= at < items.size and items[at].is_heading()
  claim looks_same(items, items[..at] + items[at + 1..])
  claim same_contents(items, items[..at] + items[at + 1..])

  contents.heading_holds_nothing(items, at)
}

// The lower section's items have gone up as far as the one at `at`. What stops that one would be
// just as true if all of them went up.
proof fn stop_holds_for_all(
  stop: Stop,
  items: [Entry],
  start: Int,
  middle: Int,
  at: Int,
  end: Int,
  barred: Int,
) {
  require 0 <= start < middle <= at < end <= items.size

  spec draft = moves.traded(items, start, middle, at)
  spec to = start + at - middle

  require to <= barred < at and looks_same(items, draft) and rules_out(stop, draft, at, 1, barred)

  claim rules_out(stop, items, middle, end - middle, start)

  if stop is :change(change) {
    moves.wider_trade(draft, to, barred, at, at + 1, end, change.scene, change.property)
    moves.moves_add_up(items, start, middle - start, to, start + end - middle)
  }
}

pub proof fn move_keeps_headings(items: [Entry], from: Int, to: Int) {
  require 0 <= from < items.size and 0 <= to < items.size and not items[from].is_heading()
  claim identical(headings(moved(items, from, 1, to)), headings(items))

  prove headings(items[from..from + 1]).is_empty()
}
