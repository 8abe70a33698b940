// The offer to put a late docket in behind later moves, by making those moves smaller.
import ./calendar { Calendar }
import ./carry_forward { opening_after }
import ./farm { Edit, Farm, Objection, Season }
import ./ledger { Ledger, Refusal }
import ./moves { Day, Move }
import ./revisions { Revision, cuts_a_round_trip, moves_after_all, reopened, trimmed, unrevised }
import ./words { outcome }

// An edit that can get the offer. `cause` is how the notes of the smaller moves put it.
data Docket { day: Day, cause: Text }

fn docket_in(change: Edit, calendar: Calendar) -> Docket? {
  match change {
    :record([move]) if move.change is :leave(_) => docket(move, calendar, "")
    :amend(was, move) if was.change is :leave(_) and move.change is :leave(_) =>
      docket(move, calendar, "")
    :amend(was, move) if is_smaller_arrival(was, move) => Docket {
      ..docket(was, calendar, " was changed to {move.head}"),
      day: move.day,
    }
    :delete(move) if move.change is :arrive(_) => docket(move, calendar, " was deleted")
    else => none
  }
}

fn is_smaller_arrival(was: Move, move: Move) -> Bool {
  was.change is :arrive(_)
    and move.change is :arrive(_)
    and move.group == was.group
    and move.head < was.head
}

fn docket(move: Move, calendar: Calendar, ending: Str) -> Docket {
  Docket {
    day: move.day,
    cause: "{move.head} {outcome(move.change)} on {calendar.label(move.day)}{ending}",
  }
}

// The season's entries with the docket among them, whether or not they keep the rules.
fn moves_with(moves: [Move], change: Edit) -> List<Move>? {
  var edited: List<Move> = moves
  match change {
    :record(added) => edited.extend(added)
    :amend(move, amended) => edited[try moves.find(move)] = amended
    :delete(move) => _ = edited.remove(try moves.find(move))
    else => return none
  }

  edited
}

// A season as it would be, with a revision for each of its entries.
pub type Adjusted { pub readonly calendar: Calendar, revisions: List<Revision>, ledger: Ledger }

// The entries that would change, by date. Opening stock comes ahead of 1 June's other entries.
pub fn Adjusted.changes(self) -> List<Revision> {
  @revisions
    .filter(it => it.is_change())
    .sorted_by(it => (it.entry.day, it.entry.change != :arrive(:opening)))
}

// It fails if a sale, death or missing entry is still short, and is none if a round trip is.
fn adjusted(
  calendar: Calendar,
  take proposed: List<Revision>,
  first_day: Day,
  cause: Str,
) -> Adjusted? {
  revisions = trimmed(proposed, first_day, cause)
  ledger = Ledger.of(moves_after_all(revisions)) catch refusal {
    if refusal is :short(move, _) and move.change is :leave(_) {
      fail Objection { calendar, refusal }
    }

    return none
  }

  if cuts_a_round_trip(revisions) { none } else { Adjusted { calendar, revisions, ledger } }
}

// The season's entries after "Carry forward again", unless it would refuse that herd.
fn carried_into(season: Season, earlier: Ledger) -> Ledger? {
  var trial = copy season
  trial.apply(:reopen(opening_after(earlier))) catch _ { return none }
  trial.ledger
}

// The first of the seasons is the docket's, and the result stops where the herd stops being
// carried.
fn adjusted_from(seasons: [Season], moves: [Move], late: Docket) -> List<Adjusted>? {
  var all: List<Adjusted> = [
    try adjusted(seasons[0].calendar, moves.map(unrevised), late.day, late.cause),
  ]

  // `carried` is the season before, as it would be if it were carried forward without the docket.
  // That differs from how it's saved if it's out of step, and a season that can follow either one
  // mustn't be left short.
  var carried = copy seasons[0].ledger
  for at in 1..seasons.size {
    season = seasons[at]
    carried =
      carried_into(season, carried) else carried_into(season, seasons[at - 1].ledger) else break
    proposed = reopened(season.ledger.moves, opening_after(all[at - 1].ledger))
    all.push(try adjusted(season.calendar, proposed, 0, late.cause))
  }

  all
}

// `objection` is why the edit is refused as it stands. `seasons` begins with the edit's own, which
// is at the position `first` in the `books` that the offer was worked out from.
pub type Offer {
  pub readonly objection: Objection,
  pub readonly seasons: List<Adjusted>,
  books: Farm,
  first: Int,
}

fn objection_to(take farm: Farm, calendar: Calendar, change: Edit) -> Objection? {
  farm.apply(calendar, change) catch objection { return objection }
  none
}

// It's none if the edit fits as it stands, and fails if it's refused with no offer.
pub fn offer_for(farm: Farm, calendar: Calendar, change: Edit) -> Offer? {
  objection = try objection_to(farm, calendar, change)
  if objection.refusal is not :short(_, _) { fail objection }
  late = docket_in(change, calendar) else fail objection
  first = farm.seasons.find_where(it => it.calendar == calendar) else fail objection
  moves = moves_with(farm.seasons[first].ledger.moves, change) else fail objection
  seasons = adjusted_from(farm.seasons[first..], moves, late) else fail objection
  Offer { objection, seasons, books: farm, first }
}

pub data BooksHaveChanged {}

pub fn Offer.record_in(self, edit farm: Farm) {
  if farm != @books { fail BooksHaveChanged {} }
  for at, season in @seasons { farm.seasons[@first + at].ledger = season.ledger }
}
