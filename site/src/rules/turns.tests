import ./counts { all_cards }
import ./fixtures { entry }
import ./herd { Class }
import ./moves { Change, Head, is_allowed }

const at_home = Group { name: "Milkers", class: :cows }
const away = Group { ..at_home, place: :away }
const ten_cows = Move { day: 0, head: 10, group: at_home, change: :arrive(:opening) }

fn trip(head: Head) -> List<Move> {
  [entry(100, head, at_home, :shift(:away)), entry(100, head, away, :shift(:home))]
}

test "a trip to grazing and back on one day can only take the animals that there are" {
  expect find_holdup([ten_cows] + trip(10)) is none
  expect find_holdup([ten_cows] + trip(10).reversed()) is none
  holdup = find_holdup([ten_cows] + trip(11)) else panic("eleven went")
  expect holdup.waiting == trip(11) and trip(11).map(move => holdup.shortage(move)) == [1, 11]
}

test "animals that have been on one trip can go on another, but can't be counted twice" {
  expect find_holdup([ten_cows] + trip(10) + trip(10)) is none
  out = entry(100, 10, at_home, :shift(:away))
  expect find_holdup([ten_cows, out, out, entry(100, 20, away, :shift(:home))]) is not none
}

test "a trip can't use animals that arrive the next day" {
  bought = Move {
    day: 101,
    head: 5,
    group: Group { ..away, standing: :new },
    change: :arrive(:bought),
  }

  new_trip = trip(5).map(move => Move { ..move, group: Group { ..move.group, standing: :new } })
  expect find_holdup([bought] + new_trip) is not none
  expect find_holdup(new_trip + [Move { ..bought, day: 100 }]) is none
}

test "a trip comes before that day's sale, whichever was entered first" {
  expect find_holdup([ten_cows, entry(100, 4, at_home, :leave(:sold))] + trip(10)) is none
}

test "a trip can take the animals that were bought that day" {
  moves = [entry(50, 5, at_home, :arrive(:bought)), entry(100, 5, at_home, :arrive(:bought))]
    + trip(10)
    + [entry(100, 5, at_home, :split("Dries"))]
  expect find_holdup(moves) is none
}

test "on the day of a round trip, shifts and splits are taken as they were entered" {
  split = entry(100, 6, at_home, :split("Dries"))
  expect find_holdup([ten_cows] + trip(10) + [split]) is none
  expect find_holdup([ten_cows, split] + trip(10)) is not none
}

test "a trip can take the first calvers that joined that day, before that day's sale" {
  calvers = Group { ..at_home, name: "Blue tags", standing: :moved_up }
  moves = [
    ten_cows,
    Move { ..ten_cows, head: 5, group: Group { name: "Blue tags", class: :heifers } },
    entry(100, 5, Group { name: "Blue tags", class: :heifers }, :move_up(:cows)),
    entry(100, 5, calvers, :join("Milkers", :carried_in)),
  ]
    + trip(15)
    + [entry(100, 10, at_home, :leave(:sold))]
  expect find_holdup(moves) is none
}

type Few = Int where 1 <= it <= 4

const changes: List<Change> = [
  :shift(:away), :shift(:home), :split("A"), :split("B"), :leave(:sold),
  :move_up(:yearlings), :move_up(:heifers), :move_back(:calves), :move_back(:yearlings),
  :join("A", :carried_in), :join("B", :carried_in), :join("A", :moved_up), :join("B", :moved_up),
]

test "a day's entries are never held up if they were entered as they happened" (
  steps: List<(u8, u8, Few)>,
) {
  var moves = [Class.calves, :yearlings].map(class => Move {
    day: 0,
    head: 4,
    group: Group { name: "A", class },
    change: :arrive(:opening),
  })

  for (which_card, which_change, head) in steps {
    cards = all_cards(moves, 100).filter(card => card.head > 0)
    if cards.is_empty() { break }
    card = cards[which_card % cards.size]
    allowed = changes.filter(change => is_allowed(card.group, change))
    moves.push(entry(100, min(head, card.head), card.group, allowed[which_change % allowed.size]))
  }

  expect find_holdup(moves) is none
}
