import ./fixtures { season_with }
import ./herd { Place, sex_in }
import ./moves { Head, Move }
import ./paddock { difference }
import ./statement { closing }
import ./suspects { book_entries }

fn mob(name: Str, class: Class, head: Head, place: Place = :home) -> Move {
  group = Group { name, class, place, sex: sex_in(class, :female) }
  Move { day: 0, head, group, change: :arrive(:opening) }
}

fn bought(stock: Move) -> Move {
  Move { ..stock, group: Group { ..stock.group, standing: :new }, change: :arrive(:bought) }
}

// A season in which the farmer's count is out by these gaps.
fn season_of(moves: List<Move>, gaps: [Int]) -> Season {
  var season = season_with(moves)
  for class in Class.all {
    season.count.set(class, :home, max(0, closing(season.ledger, class) + gaps[Int(class)]))
  }

  season
}

fn suggested(moves: List<Move>, gaps: [Int]) -> List<Text> {
  review(season_of(moves, gaps), []).suggestions.map(
    suggestion => suggestion
      .map(it => "{it.head} {it.card.group.name} as {it.counted_as?.name else "nothing"}")
      .join(", ")
  )
}

const mobs_by_age: List<Move> = [
  mob("Red", :calves, 60), mob("Green", :yearlings, 58), mob("Blue", :heifers, 55),
  mob("Milkers", :cows, 300), mob("Jerseys", :bulls, 4),
]

expect suggested(mobs_by_age, [0, 0, 0, 0, 0]).is_empty()
expect suggested(mobs_by_age, [0, 0, 0, -3, 0]).is_empty()
expect suggested([], [5, 0, 0, 0, 0]).is_empty()
expect suggested(mobs_by_age, [0, 0, 0, 4, -4]) == ["4 Jerseys as cows"]
expect suggested(mobs_by_age, [0, 0, -7, 9, 0]) == ["7 Blue as cows"]

test "no more animals are suspected of being in a class than were counted in it" {
  expect suggested([mob("Red", :calves, 9)], [-9, 3, 0, 0, 0]) == ["3 Red as yearlings"]
}

test "a whole group is found even though two cows have gone as well" {
  expect suggested(mobs_by_age, [0, 0, -55, 53, 0]) == ["55 Blue as cows"]
  expect review(season_of(mobs_by_age, [0, 0, -55, 53, 0]), []).unexplained == [0, 0, 0, -2, 0]
}

test "moves up that were missed together are found, though they hide each other" {
  expect suggested(mobs_by_age, [-60, 2, 58, 0, 0]) == ["60 Red as yearlings, 58 Green as heifers"]
  expect suggested(mobs_by_age, [-60, 2, 3, 55, 0])
    == ["60 Red as yearlings, 58 Green as heifers, 55 Blue as cows"]
}

test "of two groups of one size, the one that's due to move up is suspected" {
  first = mob("Early", :yearlings, 55)
  moves = [first, Move { ..first, change: :move_up(:heifers) }] + mobs_by_age
  expect suggested(moves, [0, 0, -55, 55, 0]) == ["55 Blue as cows"]
  expect suggested(moves.reversed(), [0, 55, -55, 0, 0]) == ["55 Early as yearlings"]
}

test "a mob that's away is only suspected if the count of those away leaves room for it" {
  moves = mobs_by_age + [mob("Dries", :cows, 12, place: :away)]
  expect suggested(moves, [0, 0, 0, -13, 0]) == ["12 Dries as nothing"]
  expect suggested(moves, [0, 0, 0, -7, 0]).is_empty()
  var season = season_of(moves, [0, 0, 0, -24, 0])
  season.count.set(:cows, :away, 12)
  expect review(season, []).suggestions.is_empty()
}

test "a class that hasn't been counted is never blamed" {
  var season = season_of(mobs_by_age, [-60, 0, 58, 0, 0])
  season.count.set(:yearlings, :home, none)
  expect review(season, []).suggestions.is_empty()
}

// The first group that's named, if the grazier's figure for calves is this and the gaps are the
// totals'.
fn named_first(moves: List<Move>, gaps: [Int], calves_away: Int?) -> Text {
  var season = season_of(moves, gaps)
  total = season.count.total(:calves) else 0
  season.count.set(:calves, :home, total - (calves_away else 0))
  season.count.set(:calves, :away, calves_away)
  review(season, []).suggestions[0].map(it => "{it.head} {it.card.group.name}").join(", ")
}

const grazing = mob("Grazing", :calves, 20, place: :away)
const twenty_aged = [-20, 20, 0, 0, 0]

test "a class is only compared by place once its grazier's figure has been entered" {
  home = mob("Home", :calves, 20)
  expect named_first([grazing, home], twenty_aged, 20) == "20 Home"
  expect named_first([home, grazing], twenty_aged, 0) == "20 Grazing"
  expect named_first([grazing, home], twenty_aged, none) == "20 Grazing"
  expect named_first([home, grazing], twenty_aged, none) == "20 Home"
}

test "place counts for more than being due, or being one whole group" {
  choices: List<(List<Move>, Text)> = [
    ([bought(mob("Home", :calves, 20))], "20 Home"),
    ([mob("Home", :calves, 30)], "20 Home"),
    ([mob("Early", :calves, 12), mob("Late", :calves, 8)], "12 Early, 8 Late"),
  ]
  (others, named) = each(choices)
  expect named_first([grazing] + others, twenty_aged, 20) == named
  expect named_first([grazing] + others, twenty_aged, none) == "20 Grazing"
}

test "a group that explains the class totals less well isn't named for its place" {
  moves = [mob("Early", :calves, 19), mob("Late", :calves, 5), grazing]
  expect named_first(moves, twenty_aged, 20) == "20 Grazing"
}

test "what one suggestion explains by place isn't counted again for the next" {
  moves = [
    mob("Red", :calves, 5, place: :away),
    mob("Blue", :calves, 5, place: :away),
    mob("Green", :calves, 5),
  ]
  var season = season_of(moves.map(bought), [-10, 10, 0, 0, 0])
  season.count.set(:calves, :home, 0)
  season.count.set(:calves, :away, 5)
  var named = List<Text>()
  for suspects in review(season, []).suggestions {
    named += suspects.map(it => "{it.card.group.name}")
  }

  expect named == ["Red", "Green"]
}

type Small = Int where 1 <= it <= 9
type Gap = Int where -9 <= it <= 9

test "following every suggestion leaves just what was called unexplained" (
  mobs: List<(Class, Small, Place)>,
  gaps: [Gap; 5],
  trusts_farmer: Bool,
) {
  var season = season_of(
    List.filled_by(mobs.size, at => mob("{at}", mobs[at].0, mobs[at].1, place: mobs[at].2)),
    gaps.map(gap => Int(gap)),
  )
  found = review(season, [])
  left = found.unexplained.sum(gap => gap.abs())
  expect left + found.suggestions.size <= gaps.sum(gap => Int(gap).abs())
  for suspects in found.suggestions {
    if trusts_farmer and book_entries(suspects, 364) is some(moves) {
      season.apply(:record(moves))
    } else {
      season.count = corrected_count(suspects, season.count) else panic("the count has too few")
    }
  }

  expect Class.all.map(class => difference(season.ledger, season.count, class) else 0)
    == found.unexplained
}

type Mobs = List<(Class, Small, Place, Bool)> where 1 <= it.size <= 12

// The farmer counts every animal where it is, and only has some of one mob in the wrong class.
test "if one mob is misclassified, no mob in the other place is named" (
  mobs: Mobs,
  which_mob: u8,
  which_class: u8,
  part: Small,
) {
  moves = List.filled_by(mobs.size, at => {
    (class, head, place, is_bought) = mobs[at]
    stock = mob("{at}", class, head, place: place)
    if is_bought { bought(stock) } else { stock }
  })

  slip = moves[which_mob % moves.size]
  mistakes = lookalikes(slip.group)
  (counted_as, head) = (mistakes[which_class % mistakes.size], min(Int(part), slip.head))
  var season = season_with(moves)
  for class in Class.all {
    for place in Place.all {
      var counted = moves
        .filter(it => it.group.class == class and it.group.place == place)
        .sum(it => Int(it.head))
      if place == slip.group.place and class == slip.group.class { counted -= head }
      if place == slip.group.place and class == counted_as { counted += head }
      season.count.set(class, place, counted)
    }
  }

  found = review(season, []).suggestions
  expect not found.is_empty()
  expect found.all(suspects => suspects.all(it => it.card.group.place == slip.group.place))
}
