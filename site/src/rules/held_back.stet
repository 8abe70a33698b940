// Animals are settled once they've moved up or been found, and a card that may have any is held
// back from moving up. A card that's tagged as moved up or found always is. But a join can put
// settled animals on another, as when first calvers go in with the milkers. The books can't tell
// them apart after that, so this finds wherever they may be.
import ./herd { Group }
import ./moves { Move, is_allowed, is_one_animals_path }

// Entries that some animal could have taken part in, one after another.
pub spec data Trail { legs: List<Move> }

pub spec fn is_trail(legs: [Move], moves: [Move]) -> Bool {
  legs.size > 0 and (every leg in legs { moves.has(leg) }) and every at in 1..legs.size {
    legs[at - 1].day <= legs[at].day and legs[at - 1].destination() == legs[at].group
  }
}

spec fn brings_settled(trail: Trail, moves: [Move], group: Group, day: Int) -> Bool {
  is_trail(trail.legs, moves)
    and trail.legs[0].group.is_settled()
    and trail.legs[trail.legs.size - 1].destination() == group
    and trail.legs[trail.legs.size - 1].day <= day
}

pub spec fn is_held_back(moves: [Move], group: Group, day: Int) -> Bool {
  group.is_settled() or any trail: Trail { brings_settled(trail, moves, group, day) }
}

pub spec fn keeps_settled_animals_down(moves: [Move]) -> Bool {
  every move in moves {
    not (move.leads_up() and is_held_back(moves, move.group, move.day))
  }
}

// A season's held-back cards. `since` has the first day on which settled animals could have reached
// each group that isn't settled itself.
pub type HeldBack { since: Map<Group, Int> }

pub fn HeldBack.has(self, group: Group, day: Int) -> Bool {
  group.is_settled() or (@since.get(group) is some(first) and first <= day)
}

// Whether the card is expected to move up, as things stand on that day. The board's tag, "Yearly
// move up", the suggestions and the forms' cautions all go by this.
pub fn HeldBack.is_due(self, group: Group, day: Int) -> Bool {
  group.is_due_unless_held_back() and not @has(group, day)
}

pub fn HeldBack.first_day(self, group: Group) -> Int? { @since.get(group) }

// Whether the move could take settled animals to a group that isn't yet known to have them by then.
fn HeldBack.is_spread_by(self, move: Move) -> Bool {
  @has(move.group, move.day) and move.destination() is some(group) and not @has(group, move.day)
}

pub fn held_back_in(moves: [Move]) -> HeldBack {
  claim every group: Group {
    every day: Int { result.has(group, day) == is_held_back(moves, group, day) }
  }

  var held_back = HeldBack { since: Map() }
  while moves.first_where(move => held_back.is_spread_by(move)) is some(move) {
    invariant every group, first in held_back.since {
      every day: Int { day < first or is_held_back(moves, group, day) }
    }

    proof a_move_may_take_settled_animals(moves, move)
    held_back.since[move.destination() else panic("it spreads to a group")] = move.day
  }

  prove every trail: Trail {
    if is_trail(trail.legs, moves)
        and trail.legs[0].group.is_settled()
        and trail.legs[trail.legs.size - 1].destination() is some(group) {
      held_back.has(group, trail.legs[trail.legs.size - 1].day)
    }
  } by {
    every_trail_is_followed(held_back, moves, trail.legs)
  }

  held_back
}

proof fn a_move_may_take_settled_animals(moves: [Move], move: Move) {
  require moves.has(move) and is_held_back(moves, move.group, move.day)

  claim every day: Int {
    if move.day <= day and move.destination() is some(group) { is_held_back(moves, group, day) }
  }

  group = move.destination() else return
  if move.group.is_settled() {
    prove every day: Int {
      day < move.day or brings_settled(Trail { legs: [move] }, moves, group, day)
    }
  } else {
    prove every trail: Trail {
      every day: Int {
        if move.day <= day and brings_settled(trail, moves, move.group, move.day) {
          brings_settled(Trail { legs: trail.legs + [move] }, moves, group, day)
        }
      }
    }
  }
}

proof fn every_trail_is_followed(held_back: HeldBack, moves: [Move], legs: [Move]) {
  require every move in moves { not held_back.is_spread_by(move) }

  claim if is_trail(legs, moves)
      and legs[0].group.is_settled()
      and legs[legs.size - 1].destination() is some(group) {
    held_back.has(group, legs[legs.size - 1].day)
  }

  if legs.size > 1 {
    every_trail_is_followed(held_back, moves, legs[..legs.size - 1])
  }
}

// So this rule refuses none of the books that were saved before there were joins.
pub proof fn only_a_join_mixes_animals(moves: [Move]) {
  require every move in moves {
    is_allowed(move.group, move.change) and move.change is not :join(_, _)
  }

  claim keeps_settled_animals_down(moves)

  prove every trail: Trail {
    if is_trail(trail.legs, moves)
        and trail.legs[0].group.is_settled()
        and trail.legs[trail.legs.size - 1].destination() is some(group) {
      group.is_settled()
    }
  }
}

// `path` is any that one animal could take through the books' `moves`.
pub proof fn an_animal_moves_up_once(path: [Move], moves: [Move]) {
  require keeps_settled_animals_down(moves) and is_trail(path, moves) and is_one_animals_path(path)

  spec moves_up = path.count(move => move.change is :move_up(_))
  claim moves_up <= 1
  claim if path[path.size - 1].destination() is some(last) {
    // No mix of splits, shifts, joins and corrections leaves it more than one class older either.
    last.class.stage <= path[0].group.class.stage + moves_up
      and (moves_up == 0 or is_held_back(moves, last, path[path.size - 1].day))
  }

  if path.size > 1 { an_animal_moves_up_once(path[..path.size - 1], moves) }
  spec move = path[path.size - 1]
  if is_held_back(moves, move.group, move.day) { a_move_may_take_settled_animals(moves, move) }
}

pub proof fn a_found_animal_stays_down(path: [Move], moves: [Move]) {
  require keeps_settled_animals_down(moves) and is_trail(path, moves)
  require path[0].group.standing == :found

  claim every move in path { move.change is not :move_up(_) }

  prove every at in 1..path.size {
    brings_settled(Trail { legs: path[..at] }, moves, path[at].group, path[at].day)
  }
}
