import ./herd { Group }
import ./moves { Change }

// The ledger only counts groups. This test follows each animal by itself, and checks that the two
// agree, that no animal moves up twice, and that the table adds up by its sides.
data Animal { group: Group, times_moved_up: Int = 0 }
type Few = Int where 1 <= it <= 4

test "the table agrees with a herd that's followed animal by animal" (
  steps: List<(u8, Few, Change)>,
) {
  var ledger = Ledger(), animals = List<Animal>()
  for class in [Class.calves, :yearlings, :heifers, :cows] {
    group = Group { name: "Mob", class }
    ledger.record([Move { day: 0, head: 6, group, change: :arrive(:opening) }])
    animals.grow_by(6, Animal { group })
  }

  for at, (pick, head, change) in steps {
    if animals.is_empty() { break }
    group = animals[pick % animals.size].group
    day = if change == :arrive(:opening) { 0 } else { min(at, closing_day) }
    move = Move { day, head, group, change }
    ledger.record([move]) catch _ { continue }
    for _ in 0..head {
      var times_moved_up = if change is :move_up(_) { 1 } else { 0 }
      if change is not :arrive(_) {
        place = animals.find_where(animal => animal.group == group) else panic("none is left")
        times_moved_up += animals.remove(place).times_moved_up
      }

      expect times_moved_up <= 1
      if move.destination() is some(to) { animals.push(Animal { group: to, times_moved_up }) }
    }
  }

  for class in Class.all {
    present = animals.count(animal => animal.group.class == class)
    expect closing(ledger, class) == present
    expect Line.all.sum(
      line => figure(ledger, line, class) * if line.side == :departures { -1 } else { 1 }
    ) == present
  }
}
