// A suspect is a group that the books and the farmer may have in different classes.
import ./counts { Card }
import ./drops { change_for }
import ./herd { Class, Group, Place, class_above, suits }
import ./moves { Day, Head, Move, is_allowed }
import ./paddock { Counted, PaddockCount }

// `head` may be fewer than the card has. `counted_as` is none if they weren't counted at all.
// `is_due` and `is_held_back` are about the card at the season's end.
pub data Suspect { card: Card, head: Int, counted_as: Class?, is_due: Bool, is_held_back: Bool }

// The classes that a group could be taken for. Bulls run with the cows, and get counted with them.
pub fn lookalikes(group: Group) -> List<Class> {
  Class.all.filter(
    class => class_above(group.class, group.sex) == class
      or (class_above(class, group.sex) == group.class and suits(class, group.sex))
      or (group.class == :bulls and class == :cows)
  )
}

// The usual slips are a mob at the grazier's that's forgotten, and a move up that isn't recorded.
pub fn Suspect.is_usual(self) -> Bool {
  @counted_as is none or (@is_due and @card.group.next_class() == @counted_as)
}

// Whether the farmer would still be calling the group by the class that it has moved up from.
pub fn Suspect.is_old_habit(self) -> Bool {
  @card.group.standing == :moved_up
    and @counted_as is some(class)
    and @card.group.can_go_back_to(class)
}

pub fn Suspect.doubt(self) -> Int {
  if @is_usual() { 0 } else if @is_old_habit() { 1 } else { 2 }
}

// The entries to record if the farmer is right, or none if the rules don't allow them.
pub fn book_entries(suspects: [Suspect], day: Day) -> List<Move>? {
  var moves = List<Move>()
  for suspect in suspects {
    group = suspect.card.group
    change = try change_for(group, :paddock(try suspect.counted_as, group.place))
    if not is_allowed(group, change) { return none }
    if change is :move_up(_) and suspect.is_held_back { return none }
    moves.push(Move {
      day,
      head: try Head.of(suspect.head),
      group,
      change,
      note: "From the year-end count",
    })
  }

  moves
}

// What the count should have been if the books are right, or none if it hasn't enough to take from.
pub fn corrected_count(suspects: [Suspect], take count: PaddockCount) -> PaddockCount? {
  for suspect in suspects {
    class = suspect.counted_as else continue
    var left = suspect.head

    // They were most likely counted where the books have them.
    for place in Place.all.sorted_by(it => it != suspect.card.group.place) {
      counted = count.get(class, place) else continue
      taken = min(left, counted)
      count.set(class, place, counted - taken)
      left -= taken
    }

    if left > 0 { return none }
  }

  for suspect in suspects {
    Group { class, place, .. } = suspect.card.group
    count.set(class, place, try Counted.of((count.get(class, place) else 0) + suspect.head))
  }

  count
}
