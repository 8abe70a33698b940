// An edit that its own season accepts can still leave an entry without its animals. Two checks
// refuse such an edit, and each catches something that the other doesn't.
import ./calendar { Calendar }
import ./carry_forward { opening_after }
import ./edits { moves_after }
import ./ledger { Ledger, Refusal }
import ./season { Season }
import ./true_herd { added_shortfall, adds_no_shortfall }

// `calendar` is the season that refuses an edit, which may be later than the one that's edited.
pub data Objection { calendar: Calendar, refusal: Refusal }

// Whether the season's own entries would have their animals, if it opened with that closing herd.
spec fn can_follow(earlier: Ledger, season: Season) -> Bool {
  any reopened: Ledger {
    moves_after(season.ledger.moves, :reopen(opening_after(earlier))) == reopened.moves
  }
}

// Why the later seasons couldn't be carried forward again, once a ledger has changed from `before`
// to `after`. A season that already couldn't doesn't object, since it may take several edits to put
// that right.
//
// Only this check goes by the edited season's own opening stock, which the true herd ignores after
// the first season. So only this refuses to cut that stock from 4 bulls to 3, if the next season
// has sold all 4.
pub fn carry_objection(later: [Season], before: Ledger, after: Ledger) -> Objection? {
  claim if later.is_empty() or before == after { result is none }
  claim if result is none and later.first() is some(next) and can_follow(before, next) {
    can_follow(after, next)
  }

  if before == after { return none }
  next = later.first() else return none
  as_it_is = next.if_carried_from(before) catch _ { return none }
  as_it_would_be = next.if_carried_from(after) catch refusal {
    return Objection { calendar: next.calendar, refusal }
  }

  carry_objection(later[1..], as_it_is, as_it_would_be)
}

// Why these can't take the place of the seasons' ledgers, going by the herd that each would open
// with if they were all carried forward again.
//
// Only this check looks at the edited season itself, and at one that's already short. So only this
// refuses a sale of 4 bulls if one of them died last season, or a second death if that sale is
// already in the books.
pub fn true_herd_objection(seasons: [Season], ledgers: [Ledger]) -> Objection? {
  require ledgers.size == seasons.size

  claim if result is none {
    adds_no_shortfall(seasons.map(season => season.ledger), ledgers)
  }

  short = try added_shortfall(seasons.map(season => season.ledger), ledgers)
  Objection { calendar: seasons[short.at].calendar, refusal: :short(short.move, short.by) }
}
