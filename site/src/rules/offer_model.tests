// A slow, plain version of the ticket's rules, which takes one animal at a time off a move.
import json
import random
import ./across_seasons { Objection }
import ./calendar { Calendar }
import ./carry_forward { opening_after }
import ./counts { count_group }
import ./edits { Edit }
import ./farm { Farm }
import ./fixtures { farm_with, stock }
import ./herd { Group }
import ./ledger { Ledger }
import ./moves { Change, Move }
import ./offer { offer_for }
import ./season { Season }

const days = [0, 10, 20, 30]

type Outcome = adjusted(List<List<Move>>) | short(Calendar, Move, Int) | round_trip

fn can_shrink(move: Move) -> Bool { move.change is not :arrive(_) | :leave(_) }

// The position of the day's last entry that passes the test, and takes from a group that's short.
fn short_entry(moves: [Move], day: Int, passes: fn(Move) -> Bool) -> Int? {
  moves.find_last_where(
    it => it.day == day and passes(it) and count_group(moves, it.group, day) < 0
  )
}

fn shrink(edit moves: List<Move>, first_day: Int) {
  for day in days.filter(it => it >= first_day) {
    while short_entry(moves, day, can_shrink) is some(at) {
      if moves[at].head == 1 { _ = moves.remove(at) } else { moves[at].head -= 1 }
    }
  }
}

fn carried(earlier: Ledger, season: Season) -> List<Move> {
  opening_after(earlier) + season.ledger.moves.filter(it => it.change != :arrive(:opening))
}

// These farms are in step when the docket comes, so every season is carried into.
fn model(seasons: [Season], edited: List<Move>, first_day: Int) -> Outcome {
  var all = List<List<Move>>(), earlier = Ledger()
  for at, season in seasons {
    var moves = if at == 0 { copy edited } else { carried(earlier, season) }
    shrink(edit moves, if at == 0 { first_day } else { 0 })
    for move in moves.sorted_by(it => it.day) {
      left = count_group(moves, move.group, move.day)
      if move.change is :leave(_) and left < 0 { return :short(season.calendar, move, -left) }
    }

    earlier = Ledger.of(copy moves) catch _ { return :round_trip }
    all.push(moves)
  }

  :adjusted(all)
}

const changes: List<Change> = [
  :shift(:away), :shift(:home), :split("A"), :split("B"), :split("C"), :leave(:sold),
  :leave(:missing), :move_up(:yearlings), :move_up(:heifers), :move_up(:cows), :move_back(:calves),
  :arrive(:bought), :join("A", :carried_in), :join("B", :new), :join("A", :moved_up),
]

// Moves often take their whole group, so that a late docket leaves them short.
fn busy_farm(seed: u64, season_count: Int) -> Farm {
  var rng = random.new(seed)
  calves = Group { name: "A", class: :calves }
  var farm = farm_with([stock(9, calves)])
  for at in 0..season_count {
    if at > 0 { farm.add_season() }
    for step in 0..20 {
      day = days[if rng.below(4) == 0 { rng.below(4) } else { step / 5 }]
      cards = farm.latest().ledger.cards(day)
      if cards.is_empty() { continue }
      (card, change) = (cards[rng.below(cards.size)], changes[rng.below(changes.size)])
      is_whole = change is not :arrive(_) | :leave(_) and rng.below(2) == 0
      head = if is_whole { card.head } else { 1 + rng.below(2) }
      group = if change is :arrive(_) { Group { ..card.group, standing: :new } } else { card.group }
      move = Move { day, head, group, change, note: "({step})" }
      farm.seasons[at].apply(:record([move])) catch _ { continue }
    }
  }

  farm
}

// Dockets that have to do with each entry, with the entries that each asks for and its day.
fn dockets_for(moves: List<Move>) -> List<(Edit, List<Move>, Int)> {
  var dockets = List<(Edit, List<Move>, Int)>()
  for at, move in moves {
    death = Move { ..move, head: 1 + at % 3, day: days[at % 2], change: :leave(:died) }
    dockets.push((:record([death]), moves + [death], death.day))
    if can_shrink(move) or moves.find(move) != at { continue }
    head = if move.change is :leave(_) { move.head + 1 } else { move.head - 1 }
    var edited = copy moves
    if head == 0 {
      _ = edited.remove(at)
      dockets.push((:delete(move), edited, move.day))
    } else {
      edited[at].head = head
      dockets.push((:amend(move, Move { ..move, head }), edited, move.day))
    }
  }

  dockets
}

// The order of the opening stock means nothing, and the notes have tests of their own.
fn figures(moves: [Move]) -> (List<Text>, List<Move>) {
  bare = moves.map(it => Move { ..it, note: "" })
  (
    bare.filter(it => it.change == :arrive(:opening)).map(it => json.encode(it)).sorted(),
    bare.filter(it => it.change != :arrive(:opening)),
  )
}

// Whether some of one day's moves go round in a circle.
fn has_round_trip(moves: [Move]) -> Bool {
  var legs = moves.filter(can_shrink)
  for _ in moves {
    legs = legs.filter(leg => legs.any(it => it.day == leg.day and it.destination() == leg.group))
  }

  not legs.is_empty()
}

type Ending = fits | offered | named | round_trip

fn compare(farm: Farm, at: Int, change: Edit, edited: List<Move>, day: Int) -> Ending {
  (seasons, calendar) = (farm.seasons[at..], farm.seasons[at].calendar)
  expected = model(seasons, edited, day)
  found = offer_for(farm, calendar, change) catch objection {
    if expected is :short(season, move, by)
        and objection == Objection { calendar: season, refusal: :short(move, by) } {
      return :named
    }

    expect seasons.any(it => has_round_trip(it.ledger.moves))
    return :round_trip
  }

  var after = copy farm
  offer = found else {
    after.apply(calendar, change)
    return :fits
  }

  expect after.apply(calendar, change) fails offer.objection
  offer.record_in(edit after)
  :adjusted(wanted) = expected else panic("the model makes no offer")
  expect after.seasons[at..].map(it => figures(it.ledger.moves)) == wanted.map(it => figures(it))
  expect after.seasons[..at] == farm.seasons[..at]
  expect after.out_of_step().all(it => it.calendar == calendar)
  expect json.try_decode<Farm>(json.encode(after)) == after
  :offered
}

fn endings(seed: u64, season_count: Int) -> List<Ending> {
  farm = busy_farm(seed, season_count)
  at = Int(seed % 2) % season_count
  dockets_for(farm.seasons[at].ledger.moves)
    .map(((change, edited, day)) => compare(farm, at, change, edited, day))
}

type SeasonCount = Int where 1 <= it <= 3

test "the offer, or the entry that's named, is what the plain version finds" (
  seed: u64,
  season_count: SeasonCount,
) {
  _ = endings(seed, season_count)
}

test "those farms often get an offer, and reach every other ending too" {
  var found = List<Ending>()
  for seed in 0..40 { found += endings(u64(seed), 3) }
  expect found.count(it => it == :offered) > 50 and Ending.all.all(it => found.has(it))
}
