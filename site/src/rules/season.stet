// One season's books, and the edits that they accept on their own.
import json { Json }
import ./calendar { Calendar }
import ./carry_forward { opening_after, with_notes_from }
import ./edits { Edit, moves_after, older_find_added_by }
import ./ledger { Ledger, Refusal, keeps_the_rules }
import ./mending { SeasonV1 }
import ./paddock { PaddockCount }

pub data Season {
  calendar: Calendar,
  ledger: Ledger = Ledger(),
  count: PaddockCount = PaddockCount {},
} where every move in ledger.moves { move.day <= calendar.last_day() }

pub Season is Json {
  version = 2

  fn upgrade(take old: SeasonV1) -> Season {
    Season { calendar: old.calendar, ledger: old.ledger.mended, count: old.count }
  }
}

pub spec fn is_acceptable(season: Season, change: Edit) -> Bool {
  older_find_added_by(change) is none
    and moves_after(season.ledger.moves, change) is some(wanted)
    and keeps_the_rules(wanted)
}

// Whether the edit is the one difference between the two.
pub spec fn is_edited(before: Season, change: Edit, after: Season) -> Bool {
  after.calendar == before.calendar
    and moves_after(before.ledger.moves, change) == after.ledger.moves
    and identical(after.count, if change is :recount(count) { count } else { before.count })
}

pub fn Season.apply(edit self, change: Edit) {
  claim succeeds == is_acceptable(old self, change)
  claim if fails { identical(self, old self) } else { is_edited(old self, change, self) }

  // Carrying forward again loses none of the season's own births, purchases, sales or deaths.
  claim if change is :reopen(_) {
    every move in old @ledger.moves { move.change == :arrive(:opening) or @ledger.moves.has(move) }
  }

  if older_find_added_by(change) is some(move) { fail Refusal.not_allowed(move) }
  match change {
    :record(moves) => @ledger.record(moves)
    :amend(move, amended) => @ledger.amend(move, amended)
    :delete(move) => @ledger.delete(move)
    :recount(count) => @count = count
    :reopen(opening) => {
      later = @ledger.moves.filter(move => move.change != :arrive(:opening))
      @ledger = Ledger.of(with_notes_from(@ledger.moves, opening) + later)
    }
  }
}

// The entries that the season would have after "Carry forward again" from that ledger. It fails if
// they don't fit that herd.
pub fn Season.if_carried_from(self, earlier: Ledger) -> Ledger {
  var trial = copy self
  trial.apply(:reopen(opening_after(earlier)))
  trial.ledger
}
