// All that's saved about a farm.
import json { Json }
import ./calendar { Calendar }
import ./carry_forward { opening_after }
import ./ledger { Ledger, Refusal }
import ./moves { Move }
import ./paddock { PaddockCount }

pub data Season {
  calendar: Calendar,
  ledger: Ledger = Ledger(),
  count: PaddockCount = PaddockCount {},
} where every move in ledger.moves { move.day <= calendar.last_day() }

pub data Farm { name: Text, seasons: List<Season>, is_sample: Bool = false }
  where seasons.size > 0 and every at in 1..seasons.size {
    seasons[at].calendar.year == seasons[at - 1].calendar.year + 1
  }

pub Season is Json
pub Farm is Json

// Something that the bookkeeper does to a season's books.
pub type Edit =
  | record(List<Move>)
  | amend(Move, Move)
  | delete(Move)
  | recount(PaddockCount)
  // These take the place of all the opening stock.
  | reopen(List<Move>)

pub fn Season.apply(edit self, change: Edit) {
  claim if fails { identical(self, old self) }

  match change {
    :record(moves) => @ledger.record(moves)
    :amend(move, amended) => @ledger.amend(move, amended)
    :delete(move) => @ledger.delete(move)
    :recount(count) => @count = count
    :reopen(opening) => {
      later = @ledger.moves.filter(move => move.change != :arrive(:opening))
      @ledger = Ledger.of(opening + later)
    }
  }
}

pub fn Farm.apply(edit self, calendar: Calendar, change: Edit) {
  at = @seasons.find_where(season => season.calendar == calendar) else fail Refusal.gone
  @seasons[at].apply(change)
}

pub fn Farm.latest(self) -> read Season { @seasons[@seasons.size - 1] }

pub fn Farm.add_season(edit self) {
  calendar = @latest().calendar.next() else return
  ledger = Ledger.of(opening_after(@latest().ledger)) catch _ {
    panic("opening stock alone breaks no rule")
  }

  @seasons.push(Season { calendar, ledger })
}
