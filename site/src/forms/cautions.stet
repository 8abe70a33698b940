// What the move form says about moving up, before an entry is recorded.
import ../books
import ../rules/edits { unchecked_moves_after }
import ../rules/herd { Group }
import ../rules/moves { Move }
import ../rules/outlook { new_outlook, reclass_warning }
import ../rules/words { caution, reclass_caution }
import ./parts { edit_for }

// About the card that the move puts its animals on. `original` is the entry that it would replace.
pub view OutlookCaution(move: Move, original: Move?) {
  moves = unchecked_moves_after(books.ledger.moves, edit_for(move, original)) else return
  outlook = new_outlook(moves, move) else return
  other = move.destination() else return

  <p class="muted">{caution(outlook, other, books.calendar)}</p>
}

// About the card that animals are reclassed from.
pub view ReclassCaution(group: Group, day: Int) {
  warning = reclass_warning(books.held_back, group, day) else return

  <p class="muted">{reclass_caution(warning)}</p>
}
