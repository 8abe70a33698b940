import ./counts { count_group }
import ./herd { Group, Place }
import ./moves { Change, Day }

const at_home = Group { name: "Milkers", class: :cows }
const away = Group { ..at_home, place: :away }
const ten_cows = Move { day: 0, head: 10, group: at_home, change: :arrive(:opening) }

fn trip(out: Head, back: Head, note: Str = "") -> List<Move> {
  [
    Move { day: 100, head: out, group: at_home, change: :shift(:away), note },
    Move { day: 100, head: back, group: away, change: :shift(:home), note },
  ]
}

test "books that could have happened are left as they are" {
  expect mend([ten_cows] + trip(10, 10)) == [ten_cows] + trip(10, 10)
}

test "late opening stock goes back to 1 June" {
  expect mend([Move { ..ten_cows, day: 100, note: "From the diary." }])
    == [Move { ..ten_cows, note: "From the diary. Moved to 1 June, since it's opening stock." }]
}

test "a round trip is cut down to the animals that there were, or dropped if there were none" {
  note = "Cut down, since the group never had so many."
  expect mend([ten_cows] + trip(50, 50)) == [ten_cows] + trip(10, 10, note: note)
  expect mend([ten_cows] + trip(50, 47)) == [ten_cows] + trip(10, 7, note: note)
  expect mend(trip(50, 50)).is_empty()
}

test "a group that's simply short isn't covered up" {
  oversold = [ten_cows, Move { ..ten_cows, head: 11, change: :leave(:sold) }]
  expect mend(oversold) == oversold
}

type Few = Int where 1 <= it <= 12
type Step = shift | rename

fn step_from(group: Group, step: Step) -> Change {
  match step {
    :shift => :shift(if group.place == :home { :away } else { :home })
    :rename => :split(if group.name == "Milkers" { "Dries" } else { "Milkers" })
  }
}

test "any tangle of round trips is mended, and no count changes" (
  trips: List<(Few, Place, Bool, List<Step>)>,
  ranks: List<u8>,
) {
  var moves: List<Move> = [ten_cows]
  for (head, place, is_next_day, steps) in trips {
    var group = Group { ..at_home, place }

    // Taking every step twice ends where it began.
    for step in steps[..min(3, steps.size)] + steps[..min(3, steps.size)] {
      move = Move {
        day: if is_next_day { 101 } else { 100 },
        head,
        group,
        change: step_from(group, step),
      }

      group = move.destination() else panic("they stay on the books")
      moves.insert((ranks.get(moves.size) else 0) % moves.size, move)
    }
  }

  mended = mend(moves)
  expect find_holdup(mended) is none
  for group in moves.map(move => move.group) {
    for day in [0, 100, 101] {
      expect count_group(mended, group, day) == count_group(moves, group, day)
    }
  }
}
