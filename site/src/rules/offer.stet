// The offer to put a late docket in behind later moves, by making those moves smaller.
import ./across_seasons { Objection, true_herd_objection }
import ./calendar { Calendar }
import ./carry_forward { opening_after }
import ./edits { Edit, moves_after, unchecked_moves_after }
import ./farm { Farm }
import ./ledger { Ledger, Refusal }
import ./moves { Day, Move }
import ./revisions {
  Revision, comings_and_goings, comings_and_goings_are_kept, herd_size, is_trimmed,
  moves_before_all, trimming_keeps_the_herds_size, cuts_a_round_trip, moves_after_all, reopened,
  trimmed, unrevised,
}
import ./season { Season }
import ./true_herd { adds_no_shortfall }
import ./words { outcome }

// An edit that can get the offer. `cause` is how the notes of the smaller moves put it.
data Docket { day: Day, cause: Text }

fn docket_in(change: Edit, calendar: Calendar) -> Docket? {
  match change {
    :record([move]) if move.change is :leave(_) => docket(move, calendar, "")
    :amend(was, move) if was.change is :leave(_) and move.change is :leave(_) =>
      docket(move, calendar, "")
    :amend(was, move) if is_smaller_arrival(was, move) => Docket {
      ..docket(was, calendar, " was changed to {move.head}"),
      day: move.day,
    }
    :delete(move) if move.change is :arrive(_) => docket(move, calendar, " was deleted")
    else => none
  }
}

fn is_smaller_arrival(was: Move, move: Move) -> Bool {
  was.change is :arrive(_)
    and move.change is :arrive(_)
    and move.group == was.group
    and move.head < was.head
}

fn docket(move: Move, calendar: Calendar, ending: Str) -> Docket {
  Docket {
    day: move.day,
    cause: "{move.head} {outcome(move.change)} on {calendar.label(move.day)}{ending}",
  }
}

// A season as it would be, with a revision for each of its entries.
pub type Adjusted { pub readonly calendar: Calendar, revisions: List<Revision>, ledger: Ledger }
  claim @ledger.moves == moves_after_all(@revisions)

// The entries that would change, by date. Opening stock comes ahead of 1 June's other entries.
pub fn Adjusted.changes(self) -> List<Revision> {
  claim is_permutation(result, @revisions.filter(it => it.before() != it.after()))
  claim every at in 1..result.size { result[at - 1].entry.day <= result[at].entry.day }

  @revisions
    .filter(it => it.is_change())
    .sorted_by(it => (it.entry.day, it.entry.change != :arrive(:opening)))
}

// It fails if a sale, death or missing entry is still short, and is none if a round trip is.
fn adjusted(
  calendar: Calendar,
  take proposed: List<Revision>,
  first_day: Day,
  cause: Str,
) -> Adjusted? {
  claim if succeeds and result is some(season) {
    season.calendar == calendar
      and moves_before_all(season.revisions) == moves_before_all(proposed)
      and season.revisions.size == proposed.size
      and every at, it in proposed { is_trimmed(it, season.revisions[at], first_day) }
  }

  revisions = trimmed(proposed, first_day, cause)
  ledger = Ledger.of(moves_after_all(revisions)) catch refusal {
    if refusal is :short(move, _) and move.change is :leave(_) {
      fail Objection { calendar, refusal }
    }

    return none
  }

  if cuts_a_round_trip(revisions) { none } else { Adjusted { calendar, revisions, ledger } }
}

// Whether the docket's own season only has its moves made smaller, from the docket's day on.
spec fn is_trimmed_from(edited: [Move], first_day: Int, season: Adjusted) -> Bool {
  moves_before_all(season.revisions) == edited
    and every it in season.revisions { is_trimmed(unrevised(it.entry), it, first_day) }
}

// In a later season, the opening stock can change too.
spec fn is_carried_on(saved: Season, season: Adjusted) -> Bool {
  season.calendar == saved.calendar
    and moves_before_all(season.revisions) == saved.ledger.moves
    and every it in season.revisions {
      it.entry.change == :arrive(:opening) or is_trimmed(unrevised(it.entry), it, 0)
    }
}

// The first of the seasons is the docket's, and the result stops where the herd stops being
// carried.
fn adjusted_from(seasons: [Season], moves: [Move], late: Docket) -> List<Adjusted>? {
  claim if succeeds and result is some(found) {
    1 <= found.size <= seasons.size
      and found[0].calendar == seasons[0].calendar
      and is_trimmed_from(moves, late.day, found[0])
      and every at in 1..found.size { is_carried_on(seasons[at], found[at]) }
  }

  var all: List<Adjusted> = [
    try adjusted(seasons[0].calendar, moves.map(unrevised), late.day, late.cause),
  ]

  // `carried` is the season before, as it would be if it were carried forward without the docket.
  // That differs from how it's saved if it's out of step, and a season that can follow either one
  // mustn't be left short.
  var carried = copy seasons[0].ledger
  for at in 1..seasons.size {
    season = seasons[at]
    carried = season.if_carried_from(carried) catch _ {
      season.if_carried_from(seasons[at - 1].ledger) catch _ { break }
    }

    proposed = reopened(season.ledger.moves, opening_after(all[at - 1].ledger))
    all.push(try adjusted(season.calendar, proposed, 0, late.cause))
  }

  all
}

// The farm's ledgers, with the adjusted ones in their places from the position `first` on.
fn ledgers_with(farm: Farm, first: Int, seasons: [Adjusted]) -> List<Ledger> {
  require 0 <= first <= farm.seasons.size - seasons.size

  ledgers = farm.ledgers()
  ledgers[..first] + seasons.map(season => season.ledger) + ledgers[first + seasons.size..]
}

// `objection` is why the edit is refused as it stands. `seasons` begins with the edit's own, which
// is at the position `first` in the `books` that the offer was worked out from.
pub type Offer {
  pub readonly objection: Objection,
  pub readonly seasons: List<Adjusted>,
  books: Farm,
  first: Int,
}
  claim 0 <= @first and 1 <= @seasons.size <= @books.seasons.size - @first
  claim adds_no_shortfall(@books.ledgers(), ledgers_with(@books, @first, @seasons))

pub fn Offer.change_count(self) -> Int { @seasons.sum(season => season.changes().size) }

// Whether the offer is just that edit to those books, and then the changes that it lists.
spec fn is_offer_for(offer: Offer, farm: Farm, calendar: Calendar, change: Edit) -> Bool {
  own = offer.books.seasons[offer.first]
  identical(offer.books, farm)
    and own.calendar == calendar
    and offer.seasons[0].calendar == calendar
    and docket_in(change, calendar) is some(late)
    and moves_after(own.ledger.moves, change) is some(edited)
    and is_trimmed_from(edited, late.day, offer.seasons[0])
    and every at in 1..offer.seasons.size {
      is_carried_on(farm.seasons[offer.first + at], offer.seasons[at])
    }
}

// Why the edit is refused with nothing adjusted.
fn unadjusted_objection(take farm: Farm, calendar: Calendar, change: Edit) -> Objection? {
  farm.apply(calendar, change) catch objection { return objection }
  none
}

// It's none if the edit fits as it stands, and fails if it's refused with no offer.
pub fn offer_for(farm: Farm, calendar: Calendar, change: Edit) -> Offer? {
  claim if succeeds and result is some(offer) { is_offer_for(offer, farm, calendar, change) }

  objection = try unadjusted_objection(farm, calendar, change)
  if objection.refusal is not :short(_, _) { fail objection }
  late = docket_in(change, calendar) else fail objection
  first = farm.seasons.find_where(it => it.calendar == calendar) else fail objection
  moves = unchecked_moves_after(farm.seasons[first].ledger.moves, change) else fail objection
  seasons = adjusted_from(farm.seasons[first..], moves, late) else fail objection

  // Of the two checks across seasons, only this one is left. The adjusting has carried the herd
  // forward, but from her season's own opening stock, which may be out of step.
  if true_herd_objection(farm.seasons, ledgers_with(farm, first, seasons)) is some(still) {
    fail if still.refusal is :short(move, _) and move.change is :leave(_) {
      still
    } else {
      objection
    }
  }

  Offer { objection, seasons, books: farm, first }
}

pub data BooksHaveChanged {}

pub fn Offer.record_in(self, edit farm: Farm) {
  claim succeeds == (old farm == @books)
  claim adds_no_shortfall((old farm).ledgers(), farm.ledgers())
  claim if fails { identical(farm, old farm) }
  claim farm.name == old farm.name, farm.is_sample == old farm.is_sample
  claim farm.seasons.size == old farm.seasons.size

  // Every season that's listed is recorded, and nothing else is touched, such as a farmer's count.
  claim every at, season in old farm.seasons {
    if succeeds and @first <= at < @first + @seasons.size {
      identical(farm.seasons[at], Season { ..season, ledger: @seasons[at - @first].ledger })
    } else {
      identical(farm.seasons[at], season)
    }
  }

  if farm != @books { fail BooksHaveChanged {} }
  for at, season in @seasons { farm.seasons[@first + at].ledger = season.ledger }
  prove (old farm).ledgers() == @books.ledgers()
  prove farm.ledgers() == ledgers_with(@books, @first, @seasons)
}

// In every season, the sales, deaths, missing entries, births, purchases and finds are just what
// they'd be after her edit alone. So is the herd's size, on every day of her own.
pub proof fn an_offer_loses_no_animal(offer: Offer, farm: Farm, calendar: Calendar, change: Edit) {
  require is_offer_for(offer, farm, calendar, change)

  spec edited = moves_after(farm.seasons[offer.first].ledger.moves, change) else []
  claim every at, season in offer.seasons {
    comings_and_goings(season.ledger.moves) == comings_and_goings(
      if at == 0 { edited } else { farm.seasons[offer.first + at].ledger.moves }
    )
  }

  claim every day: Int {
    herd_size(offer.seasons[0].ledger.moves, day) == herd_size(edited, day)
  }

  prove every season in offer.seasons {
    comings_and_goings(season.ledger.moves)
      == comings_and_goings(moves_before_all(season.revisions))
  } by {
    comings_and_goings_are_kept(season.revisions)
  }

  prove every day: Int {
    herd_size(offer.seasons[0].ledger.moves, day) == herd_size(edited, day)
  } by {
    trimming_keeps_the_herds_size(offer.seasons[0].revisions, day)
  }
}
