// A join can put settled animals on a card whose own animals aren't, as when first calvers go in
// with the milkers. The books can't tell them apart after that, so this finds wherever they may be.
import ./herd { Group }
import ./moves { Move }

// Entries that some animal could have taken part in, one after another.
pub spec data Trail { legs: List<Move> }

pub spec fn is_trail(legs: [Move], moves: [Move]) -> Bool {
  legs.size > 0 and (every leg in legs { moves.has(leg) }) and every at in 1..legs.size {
    legs[at - 1].day <= legs[at].day and legs[at - 1].destination() == legs[at].group
  }
}

spec fn brings_settled(trail: Trail, moves: [Move], group: Group, day: Int) -> Bool {
  is_trail(trail.legs, moves)
    and trail.legs[0].group.is_settled()
    and trail.legs[trail.legs.size - 1].destination() == group
    and trail.legs[trail.legs.size - 1].day <= day
}

pub spec fn may_hold_settled(moves: [Move], group: Group, day: Int) -> Bool {
  group.is_settled() or any trail: Trail { brings_settled(trail, moves, group, day) }
}

pub spec fn keeps_settled_animals_down(moves: [Move]) -> Bool {
  every move in moves {
    not (move.leads_up() and may_hold_settled(moves, move.group, move.day))
  }
}

// The first day on which settled animals could have reached each group that isn't settled itself.
pub type Mixing { since: Map<Group, Int> }

pub fn Mixing.may_hold_settled(self, group: Group, day: Int) -> Bool {
  group.is_settled() or (@since.get(group) is some(first) and first <= day)
}

// Whether the move could take settled animals to a group that isn't yet known to have them by then.
fn Mixing.is_spread_by(self, move: Move) -> Bool {
  @may_hold_settled(move.group, move.day)
    and move.destination() is some(group)
    and not @may_hold_settled(group, move.day)
}

pub fn mixing_in(moves: [Move]) -> Mixing {
  claim every group: Group {
    every day: Int {
      result.may_hold_settled(group, day) == may_hold_settled(moves, group, day)
    }
  }

  var mixing = Mixing { since: Map() }
  while moves.first_where(move => mixing.is_spread_by(move)) is some(move) {
    mixing.since[move.destination() else panic("it spreads to a group")] = move.day
  }

  mixing
}
