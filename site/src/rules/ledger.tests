import json
import ./moves { Change, Day, Head }

const calves = Group { name: "Blue tags", class: :calves }
const yearlings = Group { ..calves, class: :yearlings, standing: :moved_up }

fn of_calves(day: Day, head: Head, change: Change) -> Move {
  Move { day, head, group: calves, change }
}

fn ten_calves() -> Ledger { Ledger.of([of_calves(0, 10, :arrive(:opening))]) }

test "a backdated move is refused if a later sale would be short" {
  var ledger = ten_calves()
  sale = of_calves(200, 8, :leave(:sold))
  ledger.record([sale])
  expect ledger.record([of_calves(50, 3, :leave(:died))]) fails Refusal.short(sale, 1)
  ledger.record([of_calves(50, 2, :leave(:died))])
  expect ledger.cards(199) == [Card { group: calves, head: 8 }]
  expect ledger.cards(200).is_empty()
}

test "a dip below zero is refused, even though the closing count would be fine" {
  var ledger = ten_calves()
  trip = of_calves(100, 10, :shift(:away))
  away = Group { ..calves, place: :away }
  ledger.record([trip, Move { day: 150, head: 10, group: away, change: :shift(:home) }])
  expect ledger.record([of_calves(20, 1, :leave(:died))]) fails Refusal.short(trip, 1)
}

test "the rest of a split group may move up, but no animal goes twice" {
  var ledger = ten_calves()
  ledger.record([of_calves(30, 6, :move_up(:yearlings)), of_calves(60, 4, :move_up(:yearlings))])
  expect ledger.cards(60) == [Card { group: yearlings, head: 10 }]
  again = Move { day: 90, head: 1, group: yearlings, change: :move_up(:heifers) }
  expect ledger.record([again]) fails Refusal.not_allowed(again)
  expect ledger.record([of_calves(10, 1, :move_up(:yearlings))]) fails Refusal.short(_, 1)
}

test "an entry that later ones rest on can't be deleted, shrunk or put after them" {
  var ledger = ten_calves()
  move_up = of_calves(30, 6, :move_up(:yearlings))
  sale = Move { day: 40, head: 5, group: yearlings, change: :leave(:sold) }
  ledger.record([move_up, sale])
  expect ledger.delete(move_up) fails Refusal.short(sale, 5)
  expect ledger.amend(move_up, Move { ..move_up, head: 4 }) fails Refusal.short(sale, 1)
  expect ledger.amend(move_up, Move { ..move_up, day: 41 }) fails Refusal.short(sale, 5)
  ledger.amend(move_up, Move { ..move_up, day: 40 })
  ledger.delete(sale)
  expect ledger.delete(sale) fails Refusal.gone
}

test "saved moves that break a rule aren't read" {
  text = json.encode(ten_calves())
  expect json.try_decode<Ledger>(text) == ten_calves()
  expect json.try_decode<Ledger>(json.encode([of_calves(5, 1, :leave(:sold))])) is none
}

test "opening stock can't be dated after 1 June" {
  late = of_calves(each(1, 100), 10, :arrive(:opening))
  var ledger = ten_calves()
  expect ledger.record([late]) fails Refusal.not_allowed(late)
  expect ledger.amend(of_calves(0, 10, :arrive(:opening)), late) fails Refusal.not_allowed(late)
  expect json.try_decode<Ledger>(json.encode([late])) is none
}

fn day_trip(head: Head) -> List<Move> {
  away = Group { ..calves, place: :away }
  [of_calves(100, head, :shift(:away)), Move { day: 100, head, group: away, change: :shift(:home) }]
}

test "50 of a group of 10 can't go to grazing, even if 50 come home that day" {
  var ledger = ten_calves()
  out = day_trip(50)[0]
  expect ledger.record(day_trip(50)) fails Refusal.short(out, 40)
  expect json.try_decode<Ledger>(json.encode(ledger.moves + day_trip(50))) is none
  expect json.try_decode<Ledger>(json.encode(ledger.moves + day_trip(10))) is not none
}

test "the animals that a day trip took can't be written out of the books afterward" {
  var ledger = ten_calves()
  (opening, out) = (of_calves(0, 10, :arrive(:opening)), day_trip(10)[0])
  ledger.record(day_trip(10))
  expect ledger.record([of_calves(20, 1, :leave(:died))]) fails Refusal.short(out, 1)
  expect ledger.amend(opening, Move { ..opening, head: 7 }) fails Refusal.short(out, 3)
  expect ledger.delete(opening) fails Refusal.short(out, 10)
  ledger.record([of_calves(100, 1, :leave(:died))])
}

test "joined animals are part of the other card from that day, even one of the same name" {
  name = each("Early", "Blue tags")
  other = Group { ..calves, name, standing: :new }
  var ledger = ten_calves()
  ledger.record([
    Move { day: 5, head: 3, group: other, change: :arrive(:born) },
    of_calves(30, 10, :join(name, :new)),
  ])
  expect ledger.cards(29) == [Card { group: calves, head: 10 }, Card { group: other, head: 3 }]
  expect ledger.cards(30) == [Card { group: other, head: 13 }]
  expect json.try_decode<Ledger>(json.encode(ledger)) == ledger
}

test "a card can't join itself" {
  var ledger = ten_calves()
  join = of_calves(30, 10, :join(calves.name, calves.standing))
  expect ledger.record([join]) fails Refusal.not_allowed(join)
}
