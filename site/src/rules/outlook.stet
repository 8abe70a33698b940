// Animals move up, or don't, with the card that they're put on. This finds what that means for
// them.
import ./herd { Group }
import ./mixing { may_hold_settled, mixing_in }
import ./moves { Move }

// With `by_hand`, they can move up but aren't due to.
pub type Outlook = due | by_hand | only_before(day: Int) | no_move_up

spec fn can_move_up(moves: [Move], group: Group, day: Int) -> Bool {
  group.next_class() is not none and not may_hold_settled(moves, group, day)
}

// Whether that's what holds for the card, from that day to the season's end.
spec fn is_true_of(outlook: Outlook, moves: [Move], group: Group, first_day: Int) -> Bool {
  every day: Int {
    day < first_day or match outlook {
      :due => can_move_up(moves, group, day) and group.is_due()
      :by_hand => can_move_up(moves, group, day) and not group.is_due()
      :only_before(end) => first_day < end and can_move_up(moves, group, day) == (day < end)
      :no_move_up => not can_move_up(moves, group, day)
    }
  }
}

// The outlook for the animals that the move puts on another card, or none if there's nothing to
// tell her. `moves` are the season's entries as they'll be once it's recorded.
pub fn new_outlook(moves: [Move], move: Move) -> Outlook? {
  claim if result is some(outlook) {
    move.destination() is some(other) and is_true_of(outlook, moves, other, move.day)
  }

  // They never lose their move up, or become or stop being due, without a word.
  claim if result is none
      and move.change is not :move_up(_)
      and can_move_up(moves, move.group, move.day)
      and move.destination() is some(other) {
    is_true_of(if move.group.is_due() { :due } else { :by_hand }, moves, other, move.day)
  }

  (group, other) = (move.group, try move.destination())
  if move.change is :move_up(_) or group.next_class() is none { return none }
  mixed = mixing_in(moves)
  if mixed.may_hold_settled(group, move.day) { return none }
  if other.next_class() is none or mixed.may_hold_settled(other, move.day) {
    :no_move_up
  } else if mixed.first_day(other) is some(day) {
    :only_before(day)
  } else if group.is_due() == other.is_due() {
    none
  } else if other.is_due() {
    :due
  } else {
    :by_hand
  }
}
