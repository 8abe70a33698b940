// A join can put settled animals on a card whose own animals aren't, as when first calvers go in
// with the milkers. The books can't tell them apart after that, so this finds wherever they may be.
import ./herd { Group }
import ./moves { Move, is_allowed, is_one_animals_path }

// Entries that some animal could have taken part in, one after another.
pub spec data Trail { legs: List<Move> }

pub spec fn is_trail(legs: [Move], moves: [Move]) -> Bool {
  legs.size > 0 and (every leg in legs { moves.has(leg) }) and every at in 1..legs.size {
    legs[at - 1].day <= legs[at].day and legs[at - 1].destination() == legs[at].group
  }
}

spec fn brings_settled(trail: Trail, moves: [Move], group: Group, day: Int) -> Bool {
  is_trail(trail.legs, moves)
    and trail.legs[0].group.is_settled()
    and trail.legs[trail.legs.size - 1].destination() == group
    and trail.legs[trail.legs.size - 1].day <= day
}

pub spec fn may_hold_settled(moves: [Move], group: Group, day: Int) -> Bool {
  group.is_settled() or any trail: Trail { brings_settled(trail, moves, group, day) }
}

pub spec fn keeps_settled_animals_down(moves: [Move]) -> Bool {
  every move in moves {
    not (move.leads_up() and may_hold_settled(moves, move.group, move.day))
  }
}

// The first day on which settled animals could have reached each group that isn't settled itself.
pub type Mixing { since: Map<Group, Int> }

pub fn Mixing.may_hold_settled(self, group: Group, day: Int) -> Bool {
  group.is_settled() or (@since.get(group) is some(first) and first <= day)
}

pub fn Mixing.first_day(self, group: Group) -> Int? { @since.get(group) }

// Whether the move could take settled animals to a group that isn't yet known to have them by then.
fn Mixing.is_spread_by(self, move: Move) -> Bool {
  @may_hold_settled(move.group, move.day)
    and move.destination() is some(group)
    and not @may_hold_settled(group, move.day)
}

pub fn mixing_in(moves: [Move]) -> Mixing {
  claim every group: Group {
    every day: Int {
      result.may_hold_settled(group, day) == may_hold_settled(moves, group, day)
    }
  }

  var mixing = Mixing { since: Map() }
  while moves.first_where(move => mixing.is_spread_by(move)) is some(move) {
    invariant every group, first in mixing.since {
      every day: Int { day < first or may_hold_settled(moves, group, day) }
    }

    proof a_move_may_take_settled_animals(moves, move)
    mixing.since[move.destination() else panic("it spreads to a group")] = move.day
  }

  prove every trail: Trail {
    if is_trail(trail.legs, moves)
        and trail.legs[0].group.is_settled()
        and trail.legs[trail.legs.size - 1].destination() is some(group) {
      mixing.may_hold_settled(group, trail.legs[trail.legs.size - 1].day)
    }
  } by {
    every_trail_is_followed(mixing, moves, trail.legs)
  }

  mixing
}

proof fn a_move_may_take_settled_animals(moves: [Move], move: Move) {
  require moves.has(move) and may_hold_settled(moves, move.group, move.day)

  claim every day: Int {
    if move.day <= day and move.destination() is some(group) { may_hold_settled(moves, group, day) }
  }

  group = move.destination() else return
  if move.group.is_settled() {
    prove every day: Int {
      day < move.day or brings_settled(Trail { legs: [move] }, moves, group, day)
    }
  } else {
    prove every trail: Trail {
      every day: Int {
        if move.day <= day and brings_settled(trail, moves, move.group, move.day) {
          brings_settled(Trail { legs: trail.legs + [move] }, moves, group, day)
        }
      }
    }
  }
}

proof fn every_trail_is_followed(mixing: Mixing, moves: [Move], legs: [Move]) {
  require every move in moves { not mixing.is_spread_by(move) }

  claim if is_trail(legs, moves)
      and legs[0].group.is_settled()
      and legs[legs.size - 1].destination() is some(group) {
    mixing.may_hold_settled(group, legs[legs.size - 1].day)
  }

  if legs.size > 1 {
    every_trail_is_followed(mixing, moves, legs[..legs.size - 1])
  }
}

// So this rule refuses none of the books that were saved before there were joins.
pub proof fn only_a_join_mixes_animals(moves: [Move]) {
  require every move in moves {
    is_allowed(move.group, move.change) and move.change is not :join(_, _)
  }

  claim keeps_settled_animals_down(moves)

  prove every trail: Trail {
    if is_trail(trail.legs, moves)
        and trail.legs[0].group.is_settled()
        and trail.legs[trail.legs.size - 1].destination() is some(group) {
      group.is_settled()
    }
  }
}

// `path` is any that one animal could take through the books' `moves`.
pub proof fn an_animal_moves_up_once(path: [Move], moves: [Move]) {
  require keeps_settled_animals_down(moves) and is_trail(path, moves) and is_one_animals_path(path)

  spec moves_up = path.count(move => move.change is :move_up(_))
  claim moves_up <= 1
  claim if path[path.size - 1].destination() is some(last) {
    // No mix of splits, shifts, joins and corrections leaves it more than one class older either.
    last.class.stage <= path[0].group.class.stage + moves_up
      and (moves_up == 0 or may_hold_settled(moves, last, path[path.size - 1].day))
  }

  if path.size > 1 { an_animal_moves_up_once(path[..path.size - 1], moves) }
  spec move = path[path.size - 1]
  if may_hold_settled(moves, move.group, move.day) { a_move_may_take_settled_animals(moves, move) }
}

pub proof fn a_found_animal_stays_down(path: [Move], moves: [Move]) {
  require keeps_settled_animals_down(moves) and is_trail(path, moves)
  require path[0].group.standing == :found

  claim every move in path { move.change is not :move_up(_) }

  prove every at in 1..path.size {
    brings_settled(Trail { legs: path[..at] }, moves, path[at].group, path[at].day)
  }
}
