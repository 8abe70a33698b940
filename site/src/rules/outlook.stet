// Animals move up, or don't, with the card that they're put on. This finds what that means for
// them.
import ./held_back { HeldBack, held_back_in, is_held_back }
import ./herd { Group }
import ./moves { Move }

// With `by_hand`, they can move up but aren't due to.
pub type Outlook = due | by_hand | only_before(day: Int) | no_move_up

spec fn can_move_up(moves: [Move], group: Group, day: Int) -> Bool {
  group.next_class() is not none and not is_held_back(moves, group, day)
}

// Whether that's what holds for the card, from that day to the season's end.
spec fn is_true_of(outlook: Outlook, moves: [Move], group: Group, first_day: Int) -> Bool {
  every day: Int {
    day < first_day or match outlook {
      :due => can_move_up(moves, group, day) and group.is_due_unless_held_back()
      :by_hand => can_move_up(moves, group, day) and not group.is_due_unless_held_back()
      :only_before(end) => first_day < end and can_move_up(moves, group, day) == (day < end)
      :no_move_up => not can_move_up(moves, group, day)
    }
  }
}

// The outlook for the animals that the move puts on another card, or none if there's nothing to
// tell her. `moves` are the season's entries as they'll be once it's recorded.
pub fn new_outlook(moves: [Move], move: Move) -> Outlook? {
  claim if result is some(outlook) {
    move.destination() is some(other) and is_true_of(outlook, moves, other, move.day)
  }

  // They never lose their move up, or become or stop being due, without a word.
  claim if result is none
      and move.change is not :move_up(_)
      and can_move_up(moves, move.group, move.day)
      and move.destination() is some(other) {
    is_true_of(
      if move.group.is_due_unless_held_back() { :due } else { :by_hand },
      moves,
      other,
      move.day,
    )
  }

  (group, other) = (move.group, try move.destination())
  if move.change is :move_up(_) or group.next_class() is none { return none }
  held_back = held_back_in(moves)
  if held_back.has(group, move.day) { return none }
  is_due = held_back.is_due(other, move.day)
  if other.next_class() is none or held_back.has(other, move.day) {
    :no_move_up
  } else if held_back.first_day(other) is some(day) {
    :only_before(day)
  } else if is_due == held_back.is_due(group, move.day) {
    none
  } else if is_due {
    :due
  } else {
    :by_hand
  }
}

// A reclass makes animals younger, but doesn't give them back their move up.
pub type ReclassWarning = moved_up | held_back_by_join

// What she should know before she reclasses the group's animals on that day. A found card's tag
// already says that they don't move up.
pub fn reclass_warning(held_back: HeldBack, group: Group, day: Int) -> ReclassWarning? {
  match group.standing {
    :moved_up => :moved_up
    :carried_in | :new if held_back.has(group, day) => :held_back_by_join
    else => none
  }
}

test "a reclass is only warned of if its animals may have moved up, and aren't tagged as found" {
  milkers = Group { name: "Milkers", class: :cows }
  calvers = Group { ..milkers, name: "Blue tags", standing: :moved_up }
  join = Move { day: 20, head: 5, group: calvers, change: :join("Milkers", :carried_in) }
  held_back = held_back_in([join])
  expect reclass_warning(held_back, calvers, 19) == :moved_up
  expect reclass_warning(held_back, milkers, 19) is none
  expect reclass_warning(held_back, milkers, 20) == :held_back_by_join
  expect reclass_warning(held_back, Group { ..milkers, standing: :found }, 20) is none
}
