// Pares the reason for a refusal down to the states that its change needs. wording.stet puts it
// into words.
import ./cascade { Bid, stronger, winner }
import ./moves { Change, Stop, really_happens, traded }
import ./sheets { Entry }

// `stop` says why the items from `start` to `middle` can't trade places with those from there to
// `end`. It was found for one pair of selectors, and others may make the same change with less.
pub fn simplest(stop: Stop, items: [Entry], start: Size, middle: Size, end: Size) -> Stop {
  require start <= middle <= end <= items.size

  spec after = traded(items, start, middle, end)
  claim match stop {
    :kept => result is :kept
    :change(found) => result is :change(named)
      and (really_happens(named, items, after) or not really_happens(found, items, after))
  }

  :change(found) = stop else return stop
  var change = found
  while find_simpler(change, items, start, middle, end) is some(simpler) { change = simpler }

  :change(change)
}

fn find_simpler(change: Change, items: [Entry], start: Size, middle: Size, end: Size) -> Change? {
  require start <= middle <= end <= items.size
  claim if result is some(simpler) {
    really_happens(simpler, items, traded(items, start, middle, end))
  }

  var trial = change
  for situation in change.scene.situation.lesser() {
    trial.scene.situation = situation
    if happens(trial, items, start, middle, end) { return trial }
  }

  none
}

fn happens(change: Change, items: [Entry], start: Size, middle: Size, end: Size) -> Bool {
  require start <= middle <= end <= items.size
  claim result == really_happens(change, items, traded(items, start, middle, end))

  proof moves.trade_effect(items, start, middle, end, change.scene, change.property)
  upper = winning_bid(items[start..middle], change)
  lower = winning_bid(items[middle..end], change)
  if upper?.value != change.to or lower?.value != change.from { return false }

  (above, below) = (winning_bid(items[..start], change), winning_bid(items[end..], change))
  stronger(stronger(stronger(above, upper), lower), below)?.value == change.from
    and stronger(stronger(stronger(above, lower), upper), below)?.value == change.to
    and change.from != change.to
}

fn winning_bid(items: [Entry], change: Change) -> Bid? {
  claim result == winner(items, change.scene, change.property)

  at = try cascade.find_winner(items, change.scene, change.property)
  cascade.bid(items[at], change.scene, change.property)
}
