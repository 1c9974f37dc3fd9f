// Lists the declarations that give a sample element its look.
import ./cascade
import ./rules { Declaration }
import ./scenes { BoxKind, Scene }
import ./sheets { Entry }
import ./situations { Situation }
import ./wording

// The warning comes first, so that it's seen however long the list is.
pub fn describe(items: [Entry], element: Size, situation: Situation = Situation {}) -> List<Text> {
  var lines = winning_lines(items, Scene { element, situation })
  if lines.is_empty() { lines.push("No rule that's understood sets anything on it.") }
  for box in [BoxKind.before, BoxKind.after] {
    won = winning_lines(items, Scene { element, box, situation: copy situation })
    if not won.is_empty() { lines += ["{box.suffix}"] + won.map(line => "  {line}") }
  }

  if not items.any(item => item.is_kept()) { return lines }
  ["■ Rules that aren't understood may override or add to these."] + lines
}

// Returns a line for each declaration that wins, with the rule that it's in.
fn winning_lines(items: [Entry], scene: Scene) -> List<Text> {
  var longhands_won = Map<(Size, Declaration), List<Text>>()
  for longhand in longhands_set(items, scene) {
    at = cascade.find_winner(items, scene, longhand) else panic("a rule sets it")
    :rule(rule) = items[at].kind else panic("only a rule can win")
    declaration = rule.source_of(longhand) else panic("the winner sets it")
    longhands_won.get_or_insert((at, declaration), []).push(longhand)
  }

  longhands_won.map(((at, declaration), won) => {
    share = if won.size < declaration.longhands().size { ", only for {won.join(", ")}" } else { "" }
    "{declaration.text()}  ← {wording.item_name(items, at)}{share}"
  })
}

fn longhands_set(items: [Entry], scene: Scene) -> List<Text> {
  var longhands = Set<Text>()
  for item in items {
    if item.kind is :rule(rule) and rule.matches.any(each => each.covers(scene)) {
      longhands.extend(rule.settings.keys())
    }
  }

  longhands.keys().sorted()
}
