// Every count is worked out from the moves, as it stands at the end of a day. None is stored.
import ./herd { Class, Group }
import ./moves { Move }

// A group, with how many animals it has on some day.
pub data Card { group: Group, head: Int }

pub fn gain_of_group(move: Move, group: Group) -> Int {
  arriving: Int = if move.destination() == group { move.head } else { 0 }
  leaving: Int = if move.source() == group { move.head } else { 0 }
  arriving - leaving
}

pub fn gain_of_class(move: Move, class: Class) -> Int {
  arriving: Int = if move.destination()?.class == class { move.head } else { 0 }
  leaving: Int = if move.source()?.class == class { move.head } else { 0 }
  arriving - leaving
}

// The claims are about these two definitions.
pub spec fn group_count(moves: [Move], group: Group, day: Int) -> Int {
  moves.sum(move => if move.day <= day { gain_of_group(move, group) } else { 0 })
}

pub spec fn class_count(moves: [Move], class: Class, day: Int) -> Int {
  moves.sum(move => if move.day <= day { gain_of_class(move, class) } else { 0 })
}

pub fn count_group(moves: [Move], group: Group, day: Int) -> Int {
  claim result == group_count(moves, group, day)

  var count = 0
  for move in moves {
    if move.day <= day { count += gain_of_group(move, group) }
  }

  count
}

pub fn count_class(moves: [Move], class: Class, day: Int) -> Int {
  claim result == class_count(moves, class, day)

  var count = 0
  for move in moves {
    if move.day <= day { count += gain_of_class(move, class) }
  }

  count
}

pub spec fn head_of_class(cards: [Card], class: Class) -> Int {
  cards.sum(card => if card.group.class == class { card.head } else { 0 })
}

pub spec fn head_of_group(cards: [Card], group: Group) -> Int {
  cards.sum(card => if card.group == group { card.head } else { 0 })
}

// Every group that has been used by the end of the day, including those that are now empty.
pub fn all_cards(moves: [Move], day: Int) -> List<Card> {
  claim every card in result { card.head == group_count(moves, card.group, day) }
  claim every group: Group {
    head_of_group(result, group) == group_count(moves, group, day)
  }

  claim every class: Class {
    head_of_class(result, class) == class_count(moves, class, day)
  }

  var cards = Map<Group, Card>()
  for at, move in moves {
    invariant every group, card in cards { card.group == group }
    invariant every group: Group {
      (cards.get(group)?.head else 0) == group_count(moves[..at], group, day)
    }

    invariant every group: Group {
      head_of_group(cards.values(), group) == group_count(moves[..at], group, day)
    }

    invariant every class: Class {
      head_of_class(cards.values(), class) == class_count(moves[..at], class, day)
    }

    if move.day > day { continue }
    if move.source() is some(group) { add_to(edit cards, group, 0 - move.head) }
    if move.destination() is some(group) { add_to(edit cards, group, move.head) }
  }

  cards.values()
}

fn add_to(edit cards: Map<Group, Card>, group: Group, gain: Int) {
  cards[group] = Card { group, head: (cards.get(group)?.head else 0) + gain }
}

// Animals that graze elsewhere are still owned, and a split only changes what they're called.
pub proof fn shifts_and_splits_change_no_class(move: Move, class: Class) {
  claim if move.change is :shift(_) | :split(_) { gain_of_class(move, class) == 0 }
}

spec fn gain_away(move: Move) -> Int {
  (if move.destination()?.place == :away { Int(move.head) } else { 0 })
    - (if move.source()?.place == :away { Int(move.head) } else { 0 })
}

spec fn away_count(moves: [Move], day: Int) -> Int {
  moves.sum(move => if move.day <= day { gain_away(move) } else { 0 })
}

// On every day, each class's count and the number away are what they'd be with no joins at all.
pub proof fn joins_change_no_count(moves: [Move], class: Class, day: Int) {
  spec others = moves.filter(move => move.change is not :join(_, _))
  claim class_count(moves, class, day) == class_count(others, class, day)
  claim away_count(moves, day) == away_count(others, day)
}

// No move between classes makes an animal or loses one.
pub proof fn only_arrivals_and_departures_change_the_herd(move: Move) {
  claim Class.all.sum(class => gain_of_class(move, class)) == match move.change {
    :arrive(_) => Int(move.head)
    :leave(_) => -Int(move.head)
    else => 0
  }
}
