// The first version of the page let two kinds of impossible entry into its books. They're mended as
// those books are read, since refusing them would lock the bookkeeper out of all her seasons.
import json { Json }
import ./calendar { Calendar }
import ./ledger { Ledger }
import ./moves { Head, Move }
import ./paddock { PaddockCount }
import ./turns { Holdup, find_holdup }

// A season as the first version of the page saved it.
pub data SeasonV1 {
  calendar: Calendar,
  ledger: LedgerV1 = LedgerV1 {},
  count: PaddockCount = PaddockCount {},
} where every move in ledger.mended.moves { move.day <= calendar.last_day() }

pub SeasonV1 is Json

// `moves` is just what was saved.
pub data LedgerV1 { moves: List<Move> = [], mended: Ledger = Ledger() }

pub LedgerV1 is StandIn {
  fn stand_in(self) -> List<Move> { @moves }
  fn from_stand_in(take moves: List<Move>) -> LedgerV1? {
    mended = Ledger.of(mend(copy moves)) catch _ { return none }
    LedgerV1 { moves, mended }
  }
}

pub LedgerV1 is Json

// No figure of the year-end table changes, and an entry that's changed says so in its note.
fn mend(take moves: List<Move>) -> List<Move> {
  for edit move in moves {
    if move.change == :arrive(:opening) and move.day != 0 {
      move.day = 0
      move.note = with_remark(move.note, "Moved to 1 June, since it's opening stock.")
    }
  }

  while find_holdup(moves) is some(holdup) {
    trip = round_trip_in(holdup) else break

    // Taking the same number off every leg leaves each group's count as it was.
    excess = trip.map(leg => holdup.shortage(leg)).min() else break
    for leg in trip {
      at = moves.find(leg) else panic("a holdup only has the moves that it's given")
      if Head.of(leg.head - excess) is some(head) {
        note = with_remark(leg.note, "Cut down, since the group never had so many.")
        moves[at] = Move { ..leg, head, note }
      } else {
        _ = moves.remove(at)
      }
    }
  }

  moves
}

// Goes back from a waiting move to one that would bring its animals, until that comes full circle.
// It's none if a group is simply short.
fn round_trip_in(holdup: Holdup) -> List<Move>? {
  var legs: List<Move> = [holdup.waiting[0]]
  loop {
    wanting = copy legs[legs.size - 1].group
    feeder = try holdup.waiting.first_where(move => move.destination() == wanting)
    if legs.find(feeder) is some(start) { return legs[start..] }
    legs.push(feeder)
  }
}

fn with_remark(note: Str, remark: Str) -> Text {
  if note.contains(remark) { note } else { "{note} {remark}".trim() }
}
