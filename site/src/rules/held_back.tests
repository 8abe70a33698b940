import json
import ./aging { due_moves }
import ./fixtures { entry }
import ./herd { Standing }
import ./ledger { Ledger, Refusal }
import ./moves { Change, Day, Head }

const milkers = Group { name: "Milkers", class: :cows }
const heifers = Group { name: "Blue tags", class: :heifers }
const calvers = Group { ..heifers, class: :cows, standing: :moved_up }
const reclassed = Group { ..milkers, class: :heifers }

fn joining(day: Day, head: Head, group: Group, other: Group) -> Move {
  entry(day, head, group, :join(other.name, other.standing))
}

fn herd() -> Ledger {
  Ledger.of([
    entry(0, 20, milkers, :arrive(:opening)),
    entry(0, 9, heifers, :arrive(:opening)),
    entry(10, 5, heifers, :move_up(:cows)),
  ])
}

test "animals that have moved up or were found can't join a card that can move up" {
  due = Group { name: "Reds", class: :yearlings, standing: each(Standing.carried_in, :new) }
  calves = Group { name: "Blues", class: :calves }
  stray = Group { ..due, name: "Stray", standing: :found }
  var ledger = Ledger.of([
    entry(0, 9, due, :arrive(if due.standing == :new { :bought } else { :opening })),
    entry(0, 5, calves, :arrive(:opening)),
    entry(10, 5, calves, :move_up(:yearlings)),
    entry(10, 5, stray, :arrive(:found)),
  ])
  settled = each(stray, Group { ..calves, class: :yearlings, standing: :moved_up })
  join = joining(20, 5, settled, due)
  expect ledger.record([join]) fails Refusal.settled(join)
  expect json.try_decode<Ledger>(json.encode(ledger.moves + [join])) is none
  ledger.record([joining(20, 9, due, settled)])
  expect due_moves(ledger, 20).is_empty()
}

test "first calvers can join the milkers, but a reclass doesn't then get them a second move up" {
  var ledger = herd()
  smalls = Group { ..reclassed, name: "Smalls" }
  ledger.record([
    entry(40, 5, reclassed, :split("Smalls")),
    entry(30, 25, milkers, :move_back(:heifers)),
    joining(20, 5, calvers, milkers),
  ])
  again = each(
    entry(30, 1, reclassed, :move_up(:cows)),
    entry(50, 5, smalls, :move_up(:cows)),
    joining(50, 5, smalls, heifers),
  )
  expect ledger.record([again]) fails Refusal.settled(again)
  expect due_moves(ledger, 50) == [entry(50, 4, heifers, :move_up(:cows))]
}

test "animals that were reclassed before the join can move up, so it can't be backdated past them" {
  var ledger = herd()
  (move_up, join) = (entry(60, 3, reclassed, :move_up(:cows)), joining(31, 5, calvers, milkers))
  ledger.record([entry(30, 3, milkers, :move_back(:heifers)), join, move_up])
  expect ledger.amend(join, Move { ..join, day: each(29, 30) }) fails Refusal.settled(move_up)
}

type Few = Int where 1 <= it <= 4
data Animal { group: Group, may_move_up: Bool }

// Each move takes the animals that mustn't move up first, which is the worst that could happen.
test "no animal moves up twice or after it's found, whichever of a card's animals go" (
  steps: List<(u8, u8, Few)>,
) {
  stray = Group { ..milkers, name: "Stray", standing: :found }
  var ledger = herd(), animals = List<Animal>()
  ledger.record([entry(10, 2, stray, :arrive(:found))])
  for card in ledger.cards(10) {
    animals.grow_by(card.head, Animal {
      group: card.group,
      may_move_up: card.group.standing == :carried_in,
    })
  }

  for at, (which_card, which_change, head) in steps {
    day = min(10 + at / 3, 365)
    cards = ledger.cards(day)
    group = cards[which_card % cards.size].group
    changes = cards.map(card => Change.join(card.group.name, card.group.standing))
      + [:move_up(:cows), :move_back(:heifers), :split("Smalls"), :shift(:away), :shift(:home)]
    move = entry(day, head, group, changes[which_change % changes.size])
    ledger.record([move]) catch _ { continue }
    animals.sort_by(animal => animal.may_move_up)
    for _ in 0..head {
      edit animal = animals[animals.find_where(it => it.group == group) else panic("none is left")]
      animal.group = move.destination() else panic("it has left the farm")
      if move.change is :move_up(_) {
        expect animal.may_move_up
        animal.may_move_up = false
      }
    }
  }
}
