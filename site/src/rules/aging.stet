// Finds the animals that are still due their yearly move up.
import ./counts { count_group }
import ./herd { Group }
import ./ledger { Ledger }
import ./moves { Day, Head, Move }

// A move for each group that's due on the day. It leaves behind the animals that a later entry
// takes from the group, since they're sold, lost or moved while they're still in the younger class.
pub fn due_moves(ledger: Ledger, day: Day) -> List<Move> {
  ledger.cards(day).filter(card => card.group.is_due()).filter_map(card => Move {
    day,
    head: try Head.of(fewest_from(ledger, card.group, day)),
    group: card.group,
    change: :move_up(try card.group.next_class()),
  })
}

// The group's lowest count on this day or any later one.
fn fewest_from(ledger: Ledger, group: Group, day: Day) -> Int {
  var fewest = count_group(ledger.moves, group, day)
  for move in ledger.moves {
    if move.day > day and move.group == group {
      fewest = min(fewest, count_group(ledger.moves, group, move.day))
    }
  }

  fewest
}
