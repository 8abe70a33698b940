// The changes that can be asked of a season's books. season.stet decides whether they go in.
import ./carry_forward { with_notes_from }
import ./moves { Move }
import ./paddock { PaddockCount }

// Something that the bookkeeper does to a season's books.
pub type Edit =
  | record(List<Move>)
  | amend(Move, Move)
  | delete(Move)
  | recount(PaddockCount)
  // These take the place of all the opening stock, and take over its notes.
  | reopen(List<Move>)

// The entries that an edit asks for, or none if it's about an entry that isn't there.
pub spec fn moves_after(moves: [Move], change: Edit) -> List<Move>? {
  match change {
    :record(added) => moves + added
    :amend(move, amended) => moves.with_item_at(try moves.find(move), amended)
    :delete(move) => moves.without(try moves.find(move))
    :recount(_) => moves
    :reopen(opening) =>
      with_notes_from(moves, opening) + moves.filter(move => move.change != :arrive(:opening))
  }
}

// The entries as they'd be with one added, changed or deleted, whether or not they'd keep the
// rules. It's none for any other edit, or if the entry isn't there.
pub fn unchecked_moves_after(moves: [Move], change: Edit) -> List<Move>? {
  claim result is none or result == moves_after(moves, change)

  var edited: List<Move> = moves
  match change {
    :record(added) => edited.extend(added)
    :amend(move, amended) => edited[try moves.find(move)] = amended
    :delete(move) => _ = edited.remove(try moves.find(move))
    else => return none
  }

  edited
}

// An entry that the edit would add, which would leave found animals free to move up.
pub fn older_find_added_by(change: Edit) -> Move? {
  match change {
    :record(moves) | :reopen(moves) => moves.first_where(move => move.is_older_find())
    :amend(move, amended) if amended.is_older_find() and not move.is_older_find() => amended
    else => none
  }
}
