// Finds the animals that are still due their yearly move up.
import ./counts { count_group }
import ./held_back { held_back_in }
import ./herd { Group }
import ./ledger { Ledger }
import ./moves { Day, Head, Move }
import ./turns { find_holdup }

// A move for each group that's due on the day. It leaves behind the animals that a later entry
// takes from the group, since they're sold, lost or moved while they're still in the younger class.
pub fn due_moves(ledger: Ledger, day: Day) -> List<Move> {
  held_back = held_back_in(ledger.moves)
  cards = ledger.cards(day).filter(card => held_back.is_due(card.group, day))
  due = cards.filter_map(card => Move {
    day,
    head: try Head.of(fewest_from(ledger, card.group, day)),
    group: card.group,
    change: :move_up(try card.group.next_class()),
  })

  // A round trip within a later day needs its animals too, though no day's count shows it.
  if find_holdup(ledger.moves + due) is none { return due }
  var moves = copy ledger.moves
  for move in due {
    if largest_part(move, moves) is some(part) { moves.push(part) }
  }

  moves[ledger.moves.size..]
}

// As much of the move as holds none of the others up, found by halving.
fn largest_part(move: Move, others: [Move]) -> Move? {
  var fits = 0, too_many: Int = move.head + 1, head: Int = move.head
  while head > fits {
    if find_holdup(copy others + [Move { ..move, head }]) is none {
      fits = head
    } else {
      too_many = head
    }

    head = (fits + too_many) / 2
  }

  Move { ..move, head: try Head.of(fits) }
}

// The group's lowest count on this day or any later one.
fn fewest_from(ledger: Ledger, group: Group, day: Day) -> Int {
  var fewest = count_group(ledger.moves, group, day)
  for move in ledger.moves {
    if move.day > day and move.group == group {
      fewest = min(fewest, count_group(ledger.moves, group, move.day))
    }
  }

  fewest
}
