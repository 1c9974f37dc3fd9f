// Lists the declarations that give a sample element its look.
import ./cascade
import ./moves { is_kept }
import ./rules { Declaration }
import ./sheets { Entry }
import ./wording

// The warning comes first, so that it's seen however long the list is.
pub fn describe(items: [Entry], element: Size) -> List<Text> {
  lines = winning_lines(items, element)
  if not items.any(item => is_kept(item)) { return lines }
  ["■ Rules that aren't understood may override or add to these."] + lines
}

// Returns a line for each declaration that wins, with the rule that it's in.
fn winning_lines(items: [Entry], element: Size) -> List<Text> {
  var longhands_won = Map<(Size, Declaration), List<Text>>()
  for longhand in longhands_set(items, element) {
    at = cascade.find_winner(items, element, longhand) else panic("a rule sets it")
    :rule(rule) = items[at].kind else panic("only a rule can win")
    declaration = rule.source_of(longhand) else panic("the winner sets it")
    longhands_won.get_or_insert((at, declaration), []).push(longhand)
  }

  if longhands_won.is_empty() { return ["No rule that's understood sets anything on it."] }
  longhands_won.map(((at, declaration), won) => {
    share = if won.size < declaration.longhands().size { ", only for {won.join(", ")}" } else { "" }
    "{declaration.text()}  ← {wording.item_name(items, at)}{share}"
  })
}

fn longhands_set(items: [Entry], element: Size) -> List<Text> {
  var longhands = Set<Text>()
  for item in items {
    if item.kind is :rule(rule) and rule.matches.has(element) {
      longhands.extend(rule.settings.keys())
    }
  }

  longhands.keys().sorted()
}
