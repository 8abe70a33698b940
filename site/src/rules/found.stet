// The proof that animals don't move up in the season in which they're found.
import ./carry_forward { with_notes_from }
import ./edits { Edit, moves_after }
import ./held_back { a_found_animal_stays_down, is_trail }
import ./ledger { Ledger }
import ./moves { Move }
import ./season { Season, is_acceptable }

// Whatever edit enters an animal as found, nothing that happens to it that season moves it up. The
// one exception is a change to a found entry from older books, which had them among the new ones.
// `later` is the season's books after any number of further edits.
pub proof fn a_found_animal_does_not_move_up(
  season: Season,
  change: Edit,
  later: Ledger,
  path: [Move],
) {
  require is_acceptable(season, change) and is_trail(path, later.moves)
  require path[0].change == :arrive(:found)
  require moves_after(season.ledger.moves, change) is some(after)
    and after.count(move => move == path[0]) > season.ledger.moves.count(move => move == path[0])
  require not (change is :amend(was, _)
    and was.change == :arrive(:found)
    and was.group.standing == :new)

  claim every move in path { move.change is not :move_up(_) }

  // Reopening keeps the season's own entries as they are, so an extra one came with the stock.
  if change is :reopen(opening) {
    spec before = season.ledger.moves
    prove before.filter(move => move.change != :arrive(:opening)).count(move => move == path[0])
      == before.count(move => move == path[0])
    prove with_notes_from(before, opening).has(path[0])
  }

  a_found_animal_stays_down(path, later.moves)
}
