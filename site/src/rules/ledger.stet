// A season's moves. Every change to them comes through here, and is refused if it breaks a rule.
import json { Json }
import ./counts {
  Card, all_cards, class_count, count_group, group_count, head_of_class, head_of_group,
}
import ./held_back { held_back_in, keeps_settled_animals_down }
import ./herd { Class, Group }
import ./moves { Move }
import ./turns { all_get_a_turn, find_holdup }

pub type Refusal =
  // This move can never be made, as when its group has already moved up.
  | not_allowed(Move)
  // This move would let animals move up that may have done so already, or been found.
  | settled(Move)
  // On this move's day, its group would be this many animals below zero.
  | short(Move, Int)
  // The move to change isn't in the books, as when another tab has deleted it.
  | gone

pub spec fn keeps_the_rules(moves: [Move]) -> Bool {
  (every move in moves { move.is_possible() })
    and keeps_settled_animals_down(moves)
    and all_get_a_turn(moves)
    and every group: Group {
      every day: Int { group_count(moves, group, day) >= 0 }
    }
}

// The moves are in the order that they were entered, which needn't be the order of their days.
pub type Ledger { pub readonly moves: List<Move> }
  claim keeps_the_rules(@moves)

pub fn Ledger.new() -> Ledger { Ledger { moves: [] } }

pub fn Ledger.of(take moves: List<Move>) -> Ledger {
  claim succeeds == keeps_the_rules(moves)
  claim if succeeds { result.moves == moves }

  held_back = held_back_in(moves)

  // Going by date means that a refusal names the first day on which the books go wrong.
  for move in moves.sorted_by(move => move.day) {
    if not move.is_possible() { fail Refusal.not_allowed(move) }
    if move.leads_up() and held_back.has(move.group, move.day) { fail Refusal.settled(move) }

    if move.source() is some(group) {
      left = count_group(moves, group, move.day)
      if left < 0 { fail Refusal.short(move, -left) }
    }
  }

  if find_holdup(moves) is some(holdup) {
    move = holdup.waiting[0]
    fail Refusal.short(move, holdup.shortage(move))
  }

  prove every group: Group {
    every day: Int { group_count(moves, group, day) >= 0 }
  } by {
    only_departures_need_checking(moves, group, day)
  }

  Ledger { moves }
}

// A count can only fall on a day when animals leave its group. On any other day, it's at least what
// it was the day before.
proof fn only_departures_need_checking(moves: [Move], group: Group, day: Int) {
  require every move in moves {
    if move.source() is some(source) { group_count(moves, source, move.day) >= 0 }
  }

  claim group_count(moves, group, day) >= 0

  if day >= 0 and not moves.any(move => move.day == day and move.source() == group) {
    only_departures_need_checking(moves, group, day - 1)
  }
}

// Records all of the moves, or none of them.
pub fn Ledger.record(edit self, moves: [Move]) {
  claim succeeds == keeps_the_rules(old @moves + moves)
  claim if fails { identical(self, old self) } else { @moves == old @moves + moves }

  self = Ledger.of(copy @moves + moves)
}

// A move is found by what it says, since two that say the same are interchangeable.
pub fn Ledger.amend(edit self, move: Move, amended: Move) {
  claim if fails { identical(self, old self) } else { old @moves.has(move) }
  claim if (old @moves).find(move) is some(at) {
    wanted = (old @moves).with_item_at(at, amended)
    if keeps_the_rules(wanted) { succeeds and @moves == wanted } else { fails }
  }

  var moves = @moves
  moves[@moves.find(move) else fail Refusal.gone] = amended
  self = Ledger.of(moves)
}

pub fn Ledger.delete(edit self, move: Move) {
  claim if fails { identical(self, old self) } else { old @moves.has(move) }
  claim if (old @moves).find(move) is some(at) {
    wanted = (old @moves).without(at)
    if keeps_the_rules(wanted) { succeeds and @moves == wanted } else { fails }
  }

  var moves = @moves
  _ = moves.remove(@moves.find(move) else fail Refusal.gone)
  self = Ledger.of(moves)
}

// The groups that have animals at the end of the day.
pub fn Ledger.cards(self, day: Int) -> List<Card> {
  claim every card in result {
    0 < card.head and card.head == group_count(@moves, card.group, day)
  }

  claim every group: Group {
    head_of_group(result, group) == group_count(@moves, group, day)
  }

  claim every class: Class {
    head_of_class(result, class) == class_count(@moves, class, day)
  }

  claim every class: Class { class_count(@moves, class, day) >= 0 }

  var cards = List<Card>()
  every_card = all_cards(@moves, day)
  for at, card in every_card {
    invariant every group: Group {
      head_of_group(cards, group) == head_of_group(every_card[..at], group)
    }

    invariant every class: Class {
      head_of_class(cards, class) == head_of_class(every_card[..at], class) >= 0
    }

    if card.head > 0 { cards.push(card) }
  }

  cards
}

// The cards of the group's name and sex that have animals at the end of the day.
pub fn Ledger.namesakes(self, group: Group, day: Int) -> List<Card> {
  claim every card in result {
    card.group.name == group.name
      and card.group.sex == group.sex
      and 0 < card.head
      and card.head == group_count(@moves, card.group, day)
  }

  claim every other: Group {
    if other.name == group.name and other.sex == group.sex {
      head_of_group(result, other) == group_count(@moves, other, day)
    }
  }

  @cards(day).filter(card => card.group.name == group.name and card.group.sex == group.sex)
}

// The other cards of the group's class, sex and place that have animals at the end of the day.
pub fn Ledger.cards_to_join(self, group: Group, day: Int) -> List<Card> {
  claim every card in result {
    card.group != group
      and Group { ..card.group, name: group.name, standing: group.standing } == group
      and 0 < card.head
      and card.head == group_count(@moves, card.group, day)
  }

  claim every other: Group {
    if other != group and Group { ..other, name: group.name, standing: group.standing } == group {
      head_of_group(result, other) == group_count(@moves, other, day)
    }
  }

  @cards(day).filter(card => group.runs_with(card.group))
}

// Moves that were saved, or that come from a file, are checked again as they're read.
pub Ledger is StandIn {
  fn stand_in(self) -> List<Move> { @moves }
  fn from_stand_in(take moves: List<Move>) -> Ledger? {
    Ledger.of(moves) catch _ { return none }
  }
}

pub Ledger is Json
