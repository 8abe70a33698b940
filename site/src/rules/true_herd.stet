// The animals that the farm really had. A season that's out of step can open with others.
import ./carry_forward { is_carried_from, opening_after }
import ./counts { count_group, group_count }
import ./herd { Group, Standing }
import ./ledger { Ledger }
import ./moves { Day, Move, closing_day, max_head }
import ./revisions { is_adjustable }
import ./turns { find_holdup }

// The group's count in the season at that position, if each in turn were carried forward again.
// It's below zero if entries, in that season or before it, took animals that weren't there.
pub spec fn true_count(seasons: [Ledger], at: Int, group: Group, day: Int) -> Int {
  require 0 <= at < seasons.size
  decreases at

  moves = seasons[at].moves
  if at == 0 { return group_count(moves, group, day) }
  own = group_count(moves.filter(move => move.change != :arrive(:opening)), group, day)
  if group.standing != :carried_in { return own }
  own + Standing.all.sum(
    standing => true_count(seasons, at - 1, Group { ..group, standing }, closing_day)
  )
}

// Whether no entry takes animals that the farm no longer had, unless its group was already at least
// as short on that day, or it may be on a round trip in books that were already short.
pub spec fn adds_no_shortfall(before: [Ledger], after: [Ledger]) -> Bool {
  before.size == after.size and every at, ledger in after {
    every move in ledger.moves { is_no_shorter(before, after, at, move) }
  }
}

spec fn is_no_shorter(before: [Ledger], after: [Ledger], at: Int, move: Move) -> Bool {
  require 0 <= at < after.size and before.size == after.size

  move.source() is none
    or true_count(after, at, move.group, move.day)
      >= min(0, true_count(before, at, move.group, move.day))
    or is_let_off(before, at, move)
}

// A round trip is undone from its last leg, which lowers the day's count for its first. So if that
// were refused, books that are short could be left with no way to take the trip out.
fn is_let_off(before: [Ledger], at: Int, move: Move) -> Bool {
  require 0 <= at < before.size

  legs = before[at].moves.filter(it => it.day == move.day and is_adjustable(it))
  legs.has(move) and legs.any(it => it.destination() == move.group) and is_short(before)
}

// Whether any entry lacks its animals in the true herd.
fn is_short(seasons: [Ledger]) -> Bool {
  for at, drift in drifts_in(seasons) {
    if find_holdup(restocked(seasons[at], copy drift)) is not none { return true }
  }

  false
}

// How many animals each group would gain in a season, on every one of its days, if each season in
// turn were carried forward again.
type Drift = Map<Group, Int>

fn gain_in(drift: Drift, group: Group) -> Int { drift.get(group) else 0 }

spec fn is_drift_of(drift: Drift, seasons: [Ledger], at: Int) -> Bool {
  require 0 <= at < seasons.size

  (every group: Group { group.standing == :carried_in or gain_in(drift, group) == 0 })
    and every group: Group {
      every day: Day {
        true_count(seasons, at, group, day)
          == group_count(seasons[at].moves, group, day) + gain_in(drift, group)
      }
    }
}

// A season's own entries are the same whichever herd it opens with, so a difference in its opening
// stock is passed on whole, and adds to the next one's.
fn drifts_in(seasons: [Ledger]) -> List<Drift> {
  claim result.size == seasons.size
  claim every at, drift in result { is_drift_of(drift, seasons, at) }

  var drifts = List<Drift>()
  for at, ledger in seasons {
    invariant drifts.size == at and every done, it in drifts { is_drift_of(it, seasons, done) }

    var drift = Drift()
    if at > 0 {
      drift = drifts[at - 1]
      carried = opening_after(seasons[at - 1])
      add_stock(edit drift, carried, 1)
      add_stock(edit drift, ledger.moves, -1)
      proof drift_is_passed_on(seasons, at, carried, drifts[at - 1], drift)
    }

    drifts.push(drift)
  }

  drifts
}

spec fn stock_of(moves: [Move], group: Group) -> Int {
  moves.sum(move => if move.change == :arrive(:opening) and move.group == group {
    Int(move.head)
  } else {
    0
  })
}

fn add_stock(edit drift: Drift, moves: [Move], sign: Int) {
  require sign is 1 | -1

  claim every group: Group {
    gain_in(drift, group) == gain_in(old drift, group) + sign * stock_of(moves, group)
  }

  for at, move in moves {
    invariant every group: Group {
      gain_in(drift, group) == gain_in(old drift, group) + sign * stock_of(moves[..at], group)
    }

    if move.change == :arrive(:opening) {
      drift[move.group] = gain_in(drift, move.group) + sign * move.head
    }
  }
}

proof fn drift_is_passed_on(
  seasons: [Ledger],
  at: Int,
  carried: [Move],
  earlier: Drift,
  drift: Drift,
) {
  require 0 < at < seasons.size and is_drift_of(earlier, seasons, at - 1)
  require is_carried_from(seasons[at - 1].moves, carried)
  require every group: Group {
    gain_in(drift, group)
      == gain_in(earlier, group) + stock_of(carried, group) - stock_of(seasons[at].moves, group)
  }

  claim is_drift_of(drift, seasons, at)

  spec moves = seasons[at].moves
  prove every group: Group { stock_of(carried, group) == group_count(carried, group, 0) }
  prove every group: Group { group.standing == :carried_in or stock_of(moves, group) == 0 }
  prove every group: Group {
    every day: Day {
      group_count(moves, group, day)
        == stock_of(moves, group)
          + group_count(moves.filter(move => move.change != :arrive(:opening)), group, day)
    }
  }
}

// The season's entries, with the true herd as its opening stock.
fn restocked(ledger: Ledger, take drift: Drift) -> List<Move> {
  add_stock(edit drift, ledger.moves, 1)
  var moves = ledger.moves.filter(move => move.change != :arrive(:opening))
  for group, head in drift {
    for entered in 0..head by max_head {
      moves.push(Move {
        day: 0,
        head: min(head - entered, max_head),
        group,
        change: :arrive(:opening),
      })
    }
  }

  moves
}

// In the season at the position `at`, the move's group would be `by` animals short.
pub data Shortfall { at: Int, move: Move, by: Int }

// The first entry that a change would leave short of the true herd, or shorter than it was. One
// that stays as short as it was doesn't count, since it may take several changes to put the books
// right.
pub fn added_shortfall(before: [Ledger], after: [Ledger]) -> Shortfall? {
  require before.size == after.size

  claim if result is none { adds_no_shortfall(before, after) }
  claim if result is some(it) { 0 <= it.at < after.size }

  if before == after { return none }
  (drifts_before, drifts) = (drifts_in(before), drifts_in(after))
  for at, ledger in after {
    invariant every done in 0..at {
      every move in after[done].moves { is_no_shorter(before, after, done, move) }
    }

    (drift_before, drift) = (drifts_before[at], drifts[at])
    if drift.all((_, gain) => gain == 0) { continue }

    // The entries fit their own opening stock, so only a group that would lose some can be short.
    at_risk = ledger.moves.filter(it => it.source() is not none and gain_in(drift, it.group) < 0)
    by_date = at_risk.sorted_by(it => it.day)
    for checked, move in by_date {
      invariant every it in by_date[..checked] { is_no_shorter(before, after, at, it) }

      Move { group, day, .. } = move
      left = count_group(ledger.moves, group, day) + gain_in(drift, group)
      if left < 0
          and left < count_group(before[at].moves, group, day) + gain_in(drift_before, group)
          and not is_let_off(before, at, move) {
        return Shortfall { at, move, by: -left }
      }
    }

    // A round trip needs its animals too, though no day's count shows it.
    if find_holdup(restocked(ledger, copy drift)) is some(holdup)
        and find_holdup(restocked(before[at], copy drift_before)) is none {
      move = holdup.waiting.first_where(it => at_risk.has(it)) else holdup.waiting[0]
      return Shortfall { at, move, by: holdup.shortage(move) }
    }
  }

  none
}

// The position of the first season that's out of step for the group, if that leaves the last one
// with the wrong number of its animals.
pub fn drift_begins(seasons: [Ledger], group: Group) -> Int? {
  drifts = drifts_in(seasons)
  if gain_in(try drifts.last(), group) == 0 { return none }
  drifts.find_where(drift => gain_in(drift, group) != 0)
}
