// The order in which the entries could have happened. Counts at the end of a day can't show that 50
// of a group of 10 went to grazing, if 50 came home again that day. Taking them in turn does.
import ./counts { group_count }
import ./herd { Group }
import ./moves { Move, closing_day }

// Whether the move's animals are in its group once those moves have been made.
pub spec fn has_its_animals(made: [Move], move: Move) -> Bool {
  move.source() is none or move.head <= group_count(made, move.group, closing_day)
}

// Whether the moves could have been made in just this order.
pub spec fn is_in_turn(order: [Move]) -> Bool {
  is_by_date(order) and every at, move in order { has_its_animals(order[..at], move) }
}

spec fn is_by_date(moves: [Move]) -> Bool {
  every later in 0..moves.size {
    every earlier in 0..later { moves[earlier].day <= moves[later].day }
  }
}

// Within a day, animals come into a class, are then shifted, split and joined, and only then leave
// it. So the order of entry only matters among shifts, splits and joins.
//
// But a join between standings can take animals back up that line, so on its day, all the moves
// between groups go as they were entered.
fn place_in_line(move: Move, is_mixing_day: Bool) -> (Int, Bool, Bool, Int, Bool) {
  if is_mixing_day {
    return (move.day, move.change is not :arrive(_), false, 0, move.change is :leave(_))
  }

  (
    move.day,
    move.change is not :arrive(_),
    move.group.standing == :moved_up,
    -move.group.class.stage,
    move.change is not :shift(_) | :split(_) | :join(_, _),
  )
}

fn line_up(moves: [Move]) -> List<Move> {
  claim is_permutation(result, moves) and is_by_date(result)

  mixing_days = moves
    .filter(move => move.change is :join(_, standing) and standing != move.group.standing)
    .map(move => move.day)
  moves.sorted_by(move => place_in_line(move, mixing_days.has(move.day)))
}

// The next move to be made is the first of its day whose animals are there. The rest wait.
spec fn taken_in_turn(made: [Move], waiting: [Move]) -> List<Move> {
  decreases waiting.size

  first = waiting.first() else return made
  at = waiting.find_where(move => move.day == first.day and has_its_animals(made, move))
    else return made
  taken_in_turn(made + [waiting[at]], waiting.without(at))
}

pub spec fn order_of(moves: [Move]) -> List<Move> { taken_in_turn([], line_up(moves)) }

pub spec fn all_get_a_turn(moves: [Move]) -> Bool { order_of(moves).size == moves.size }

// The moves of the first day that can't be finished, and what each group has at that point.
pub data Holdup { waiting: List<Move>, heads: Map<Group, Int> } where waiting.size > 0

// How many more animals the move needs than its group has.
pub fn Holdup.shortage(self, move: Move) -> Int { move.head - (@heads.get(move.group) else 0) }

pub fn find_holdup(moves: [Move]) -> Holdup? {
  claim (result is none) == all_get_a_turn(moves)

  var waiting = line_up(moves)
  var heads = Map<Group, Int>()
  spec var made: List<Move> = []
  while waiting.size > 0 {
    invariant made.size + waiting.size == moves.size
    invariant taken_in_turn(made, waiting) == order_of(moves)
    invariant every group: Group {
      (heads.get(group) else 0) == group_count(made, group, closing_day)
    }

    day = waiting[0].day
    at = waiting.find_where(
      move => move.day == day
        and (move.source() is none or move.head <= (heads.get(move.group) else 0))
    ) else return Holdup { waiting: waiting.filter(move => move.day == day), heads }
    next = waiting.remove(at)
    if next.source() is some(group) { heads[group] = (heads.get(group) else 0) - next.head }
    if next.destination() is some(group) { heads[group] = (heads.get(group) else 0) + next.head }
    spec made = made + [next]
  }

  none
}

// If every move gets a turn, there's an order of them all in which no group is ever short.
pub proof fn turns_leave_no_group_short(moves: [Move]) {
  require all_get_a_turn(moves)

  claim is_permutation(order_of(moves), moves) and is_in_turn(order_of(moves))

  each_turn_is_in_order([], line_up(moves))
}

proof fn each_turn_is_in_order(made: [Move], waiting: [Move]) {
  require is_in_turn(made) and is_by_date(made + waiting)
  decreases waiting.size

  spec order = taken_in_turn(made, waiting)
  claim is_in_turn(order)
  claim if order.size == made.size + waiting.size { is_permutation(order, made + waiting) }

  if waiting.size > 0
      and waiting.find_where(move => move.day == waiting[0].day and has_its_animals(made, move))
        is some(at) {
    each_turn_is_in_order(made + [waiting[at]], waiting.without(at))
  }
}

// Entries of one day that go round in a circle, as a trip to grazing and back does. Each takes its
// animals from a group that another of them puts animals into.
pub spec data Trip { legs: List<Move> }

pub spec fn is_round_trip(trip: Trip, moves: [Move]) -> Bool {
  trip.legs.size > 0 and every leg in trip.legs {
    moves.has(leg)
      and leg.day == trip.legs[0].day
      and leg.source() is not none
      and any feeder in trip.legs { feeder.destination() == leg.group }
  }
}

// Without a round trip, the counts at the end of each day are all that matters, whatever order the
// entries were made in.
pub proof fn only_a_round_trip_is_held_up(moves: [Move]) {
  require every group: Group {
    every day: Int { group_count(moves, group, day) >= 0 }
  }

  claim all_get_a_turn(moves) or any trip: Trip { is_round_trip(trip, moves) }

  whatever_waits_is_a_round_trip([], line_up(moves), moves)
}

proof fn whatever_waits_is_a_round_trip(made: [Move], waiting: [Move], moves: [Move]) {
  require is_by_date(made + waiting) and every move in waiting { moves.has(move) }
  require every group: Group {
    every day: Int { group_count(made + waiting, group, day) >= 0 }
  }

  decreases waiting.size

  claim taken_in_turn(made, waiting).size == made.size + waiting.size
    or any trip: Trip { is_round_trip(trip, moves) }

  if waiting.size == 0 { return }
  spec day = waiting[0].day
  if waiting.find_where(move => move.day == day and has_its_animals(made, move)) is some(at) {
    whatever_waits_is_a_round_trip(made + [waiting[at]], waiting.without(at), moves)
    return
  }

  spec legs = waiting.filter(move => move.day == day)
  prove every move in legs {
    any feeder in legs { feeder.destination() == move.group }
  } by {
    prove group_count(made, move.group, day) == group_count(made, move.group, closing_day)
    a_group_that_is_not_fed_only_falls(waiting, move)
  }

  prove is_round_trip(Trip { legs }, moves)
}

proof fn a_group_that_is_not_fed_only_falls(moves: [Move], move: Move) {
  claim if every other in moves { other.day > move.day or other.destination() != move.group } {
    group_count(moves, move.group, move.day)
      <= if moves.has(move) and move.source() is not none { -move.head } else { 0 }
  }
}
