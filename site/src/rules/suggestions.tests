import ./calendar { Calendar }
import ./herd { Place, sex_in }
import ./ledger { Ledger }
import ./moves { Head, Move }
import ./statement { closing }
import ./suspects { book_entries }

fn mob(name: Str, class: Class, head: Head, place: Place = :home) -> Move {
  group = Group { name, class, place, sex: sex_in(class, :female) }
  Move { day: 0, head, group, change: :arrive(:opening) }
}

// A season in which the farmer's count is out by these gaps.
fn season_of(moves: List<Move>, gaps: [Int]) -> Season {
  var season = Season { calendar: Calendar { year: 2025 }, ledger: Ledger.of(moves) }
  for class in Class.all {
    season.count.set(class, :home, max(0, closing(season.ledger, class) + gaps[Int(class)]))
  }

  season
}

fn suggested(moves: List<Move>, gaps: [Int]) -> List<Text> {
  review(season_of(moves, gaps), []).suggestions.map(
    suggestion => suggestion
      .map(it => "{it.head} {it.card.group.name} as {it.counted_as?.name else "nothing"}")
      .join(", ")
  )
}

const mobs_by_age: List<Move> = [
  mob("Red", :calves, 60), mob("Green", :yearlings, 58), mob("Blue", :heifers, 55),
  mob("Milkers", :cows, 300), mob("Jerseys", :bulls, 4),
]

expect suggested(mobs_by_age, [0, 0, 0, 0, 0]).is_empty()
expect suggested(mobs_by_age, [0, 0, 0, -3, 0]).is_empty()
expect suggested([], [5, 0, 0, 0, 0]).is_empty()
expect suggested(mobs_by_age, [0, 0, 0, 4, -4]) == ["4 Jerseys as cows"]
expect suggested(mobs_by_age, [0, 0, -7, 9, 0]) == ["7 Blue as cows"]

test "no more animals are suspected of being in a class than were counted in it" {
  expect suggested([mob("Red", :calves, 9)], [-9, 3, 0, 0, 0]) == ["3 Red as yearlings"]
}

test "a whole group is found even though two cows have gone as well" {
  expect suggested(mobs_by_age, [0, 0, -55, 53, 0]) == ["55 Blue as cows"]
  expect review(season_of(mobs_by_age, [0, 0, -55, 53, 0]), []).unexplained == [0, 0, 0, -2, 0]
}

test "moves up that were missed together are found, though they hide each other" {
  expect suggested(mobs_by_age, [-60, 2, 58, 0, 0]) == ["60 Red as yearlings, 58 Green as heifers"]
  expect suggested(mobs_by_age, [-60, 2, 3, 55, 0])
    == ["60 Red as yearlings, 58 Green as heifers, 55 Blue as cows"]
}

test "of two groups of one size, the one that's due to move up is suspected" {
  first = mob("Early", :yearlings, 55)
  moves = [first, Move { ..first, change: :move_up(:heifers) }] + mobs_by_age
  expect suggested(moves, [0, 0, -55, 55, 0]) == ["55 Blue as cows"]
  expect suggested(moves.reversed(), [0, 55, -55, 0, 0]) == ["55 Early as yearlings"]
}

test "a mob that's away is only suspected if the count of those away leaves room for it" {
  moves = mobs_by_age + [mob("Dries", :cows, 12, place: :away)]
  expect suggested(moves, [0, 0, 0, -13, 0]) == ["12 Dries as nothing"]
  expect suggested(moves, [0, 0, 0, -7, 0]).is_empty()
  var season = season_of(moves, [0, 0, 0, -24, 0])
  season.count.set(:cows, :away, 12)
  expect review(season, []).suggestions.is_empty()
}

test "a class that hasn't been counted is never blamed" {
  var season = season_of(mobs_by_age, [-60, 0, 58, 0, 0])
  season.count.set(:yearlings, :home, none)
  expect review(season, []).suggestions.is_empty()
}

type Small = Int where 1 <= it <= 9
type Gap = Int where -9 <= it <= 9

test "following every suggestion leaves just what was called unexplained" (
  mobs: List<(Class, Small, Place)>,
  gaps: [Gap; 5],
  trusts_farmer: Bool,
) {
  var season = season_of(
    List.filled_by(mobs.size, at => mob("{at}", mobs[at].0, mobs[at].1, place: mobs[at].2)),
    gaps.map(gap => Int(gap)),
  )
  found = review(season, [])
  expect size_of(found.unexplained) + found.suggestions.size <= gaps.sum(gap => Int(gap).abs())
  for suspects in found.suggestions {
    if trusts_farmer and book_entries(suspects, 364) is some(moves) {
      season.apply(:record(moves))
    } else {
      season.count = corrected_count(suspects, season.count) else panic("the count has too few")
    }
  }

  expect Class.all.map(class => difference(season.ledger, season.count, class) else 0)
    == found.unexplained
}

type Mobs = List<(Class, Small, Place, Bool)> where 1 <= it.size <= 12

// The farmer counts every animal where it is, and only has some of one mob in the wrong class.
test "if one mob is misclassified, no mob in the other place is named" (
  mobs: Mobs,
  which_mob: u8,
  which_class: u8,
  part: Small,
) {
  moves = List.filled_by(mobs.size, at => {
    (class, head, place, is_bought) = mobs[at]
    stock = mob("{at}", class, head, place: place)
    if not is_bought { return stock }
    Move { ..stock, group: Group { ..stock.group, standing: :new }, change: :arrive(:bought) }
  })

  slip = moves[which_mob % moves.size]
  mistakes = lookalikes(slip.group)
  (counted_as, head) = (mistakes[which_class % mistakes.size], min(Int(part), slip.head))
  var season = Season { calendar: Calendar { year: 2025 }, ledger: Ledger.of(copy moves) }
  for class in Class.all {
    for place in Place.all {
      var counted = moves
        .filter(it => it.group.class == class and it.group.place == place)
        .sum(it => Int(it.head))
      if place == slip.group.place and class == slip.group.class { counted -= head }
      if place == slip.group.place and class == counted_as { counted += head }
      season.count.set(class, place, counted)
    }
  }

  found = review(season, []).suggestions
  expect not found.is_empty()
  expect found.all(suspects => suspects.all(it => it.card.group.place == slip.group.place))
}
