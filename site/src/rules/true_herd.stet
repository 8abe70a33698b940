// The animals that the farm really had. A season that's out of step can open with others.
import ./counts { group_count }
import ./herd { Group, Standing }
import ./ledger { Ledger }
import ./moves { closing_day }

// The group's count in the season at that position, if each in turn were carried forward again.
// It's below zero if entries, in that season or before it, took animals that weren't there.
pub spec fn true_count(seasons: [Ledger], at: Int, group: Group, day: Int) -> Int {
  require 0 <= at < seasons.size
  decreases at

  moves = seasons[at].moves
  if at == 0 { return group_count(moves, group, day) }
  own = group_count(moves.filter(move => move.change != :arrive(:opening)), group, day)
  if group.standing != :carried_in { return own }
  own + Standing.all.sum(
    standing => true_count(seasons, at - 1, Group { ..group, standing }, closing_day)
  )
}

// Whether no entry takes animals that the farm no longer had, unless its group was already at least
// as short on that day.
pub spec fn adds_no_shortfall(before: [Ledger], after: [Ledger]) -> Bool {
  before.size == after.size and every at, ledger in after {
    every move in ledger.moves {
      move.source() is none
        or true_count(after, at, move.group, move.day)
          >= min(0, true_count(before, at, move.group, move.day))
    }
  }
}
