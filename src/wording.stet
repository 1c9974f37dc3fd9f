// Says in plain words how far something can go, and what stops it.
import ./moves { Change, Stop }
import ./outline { Outline }
import ./reach { Blocker }
import ./scenes { Scene }
import ./sheets { Entry }
import ./sorting { Refusal, Report }

// Names an item with its number, since two rules can have the same selector.
pub fn item_name(items: [Entry], at: Size) -> Text {
  title = items[at].title()
  if items[at].is_heading() { "section “{title}”" } else { "{title} (#{at + 1})" }
}

pub fn rule_count(items: [Entry]) -> Text {
  items.count(item => item.is_rule_or_kept()).with_noun("rule", "rules")
}

// The ancestors come last, so that they're what a small screen cuts off.
pub fn change(page: Outline, change: Change) -> Text {
  element = page.elements[change.scene.element]
  place = if element.parent is some(parent) { ", in {page.path(parent)}" } else { "" }
  name = element.name.text() + change.scene.box.suffix
  "{when(page, change.scene)}{name} would change {change.property}: {change.from} → {change.to}{place}"
}

// Names the states of a scene, as the start of a sentence. At rest, there's nothing to say.
fn when(page: Outline, scene: Scene) -> Text {
  names = page.path_names(scene.element)
  clauses = scene.situation.states().map(((state, depth)) => "{names[depth]} is {state.adjective}")
  if clauses.is_empty() { "" } else { "When {clauses.join(" and ")}, " }
}

// Why the item at `mover` can't pass the blocker.
pub fn reason(page: Outline, items: [Entry], mover: Size, blocker: Blocker) -> Text {
  match blocker.stop {
    :change(found) => change(page, found)
    :kept if items[mover].is_kept() => "a rule that isn't understood stays where it is"
    :kept if items[mover].is_heading() => "one of the sections has a rule that isn't understood"
    :kept => "nothing moves past a rule that isn't understood"
  }
}

pub fn merge_reason(page: Outline, stop: Stop) -> Text {
  match stop {
    :change(found) => change(page, found)
    :kept => "a rule that isn't understood is between them"
  }
}

pub fn sort_report(report: Report, gives_reason: Bool) -> Text {
  sorted = "Sorted {report.sorted.with_noun("rule", "rules")}."
  first = report.refusals.first() else {
    return if report.sorted == 0 { "Already in order." } else { sorted }
  }

  ending = if gives_reason { ": {sort_reason(first)}" } else { "." }
  "{sorted} {report.refusals.size} couldn't be put in order{ending}"
}

// The values come last, so that they're what a small screen cuts off.
fn sort_reason(refusal: Refusal) -> Text {
  match refusal {
    :kept => "the rule isn't understood"
    :change(property, from, to) => "{property} would change: {from} → {to}"
  }
}

// `passed` is the items that can be passed in one direction, and `beyond` is the rest that way.
pub fn distance(items: [Entry], passed: [Entry], beyond: [Entry], blocker: Blocker?) -> Text {
  match (passed.any(item => item.is_rule_or_kept()), blocker) {
    // Only a section stops short with nothing to block it.
    (false, none) if beyond.any(item => item.is_rule_or_kept()) =>
      "Can't go above the rules before the first heading"
    (false, none) => "No rules to pass"
    (true, none) => "Safe all the way, past {rule_count(passed)}"
    (false, some(limit)) => "Can't pass {item_name(items, limit.by)}:"
    (true, some(limit)) => "Safe past {rule_count(passed)}, but not {item_name(items, limit.by)}:"
  }
}
