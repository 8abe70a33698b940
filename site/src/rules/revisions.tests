import ./fixtures { entry, stock }

const reds = Group { name: "Reds", class: :yearlings }
const reds_away = Group { ..reds, place: :away }
const smalls = Group { ..reds, name: "Smalls" }

// Ten Reds make these moves, and some of them turn out to have died on day 10.
fn after_deaths(head: Head, moves: [Move]) -> List<Revision> {
  all = [entry(0, 10, reds, :arrive(:opening))] + moves + [entry(10, head, reds, :leave(:died))]
  trimmed(all.map(unrevised), 10, "some died")[1..=moves.size]
}

fn heads(revisions: [Revision]) -> List<Int> { revisions.map(it => Int(it.head)) }

test "just the shortfall comes off, starting with the move that was entered last" {
  (died, left) = each((1, [6, 3]), (2, [6, 2]), (4, [6, 0]), (5, [5, 0]))
  moves = [entry(20, 6, reds, :shift(:away)), entry(20, 3, reds, :split("Smalls"))]
  expect heads(after_deaths(died, moves)) == left
}

test "the shortfall follows the animals that day and later, whatever order they were entered in" {
  moves = [
    entry(30, 9, Group { ..smalls, place: :away }, :move_back(:calves)),
    entry(20, 10, smalls, :shift(:away)),
    entry(20, 10, reds, :split("Smalls")),
  ]
  expect heads(after_deaths(3, moves)) == [7, 7, 7]
}

test "a move on the late entry's own day gives way, and one on an earlier day doesn't" {
  expect heads(after_deaths(1, [entry(10, 10, reds, :shift(:away))])) == [9]
  expect heads(after_deaths(1, [entry(9, 10, reds, :shift(:away))])) == [10]
}

test "no move makes room for a sale on a later day" {
  moves = [entry(20, 6, reds, :shift(:away)), entry(21, 4, reds, :leave(:sold))]
  expect heads(after_deaths(1, moves)) == [6, 4]
}

test "a smaller move's note gains its old number and the cause, once" {
  (note, start) = each(("", ""), ("By truck", "By truck. "), ("By truck.", "By truck. "))
  moves = [
    entry(20, 5, reds, :split("Smalls")),
    entry(20, 5, reds, :split("Smalls")),
    Move { ..entry(20, 10, smalls, :shift(:away)), note },
  ]
  expect moves_after_all(after_deaths(6, moves)).map(move => (Int(move.head), move.note))
    == [(4, "Was 5, before some died."), (4, "{start}Was 10, before some died.")]
}

test "a shortfall that goes round a trip is noticed, and one that stops on the way isn't" {
  (out, sale) = (entry(20, 10, reds, :shift(:away)), entry(20, 10, reds, :leave(:sold)))
  expect cuts_a_round_trip(after_deaths(1, [out, entry(20, 10, reds_away, :shift(:home)), sale]))
  expect not cuts_a_round_trip(after_deaths(1, [out, entry(20, 3, reds_away, :shift(:home))]))
  expect not cuts_a_round_trip(after_deaths(1, [out, entry(21, 10, reds_away, :shift(:home))]))
}

fn numbers(revisions: [Revision]) -> List<(Int, Int)> {
  revisions.map(it => (Int(it.before()?.head else 0), Int(it.head)))
}

test "opening stock is changed in its place, removed or added, and the rest is left alone" {
  sale = entry(0, 2, reds, :leave(:sold))
  revisions = reopened(
    [stock(9, reds, note: "Valued"), sale, stock(5, smalls)],
    [stock(3, reds_away), stock(8, reds)],
  )
  expect numbers(revisions) == [(9, 8), (2, 2), (5, 0), (0, 3)]
  expect moves_after_all(revisions) == [stock(8, reds, note: "Valued"), sale, stock(3, reds_away)]
}

test "of a group's two opening entries, the one that's still right isn't touched" {
  revisions =
    reopened([stock(2, reds, note: "Strays"), stock(9, reds)], [stock(8, reds), stock(2, reds)])
  expect revisions.map(it => it.is_change()) == [false, true]
  expect moves_after_all(revisions) == [stock(2, reds, note: "Strays"), stock(8, reds)]
}

test "opening entries that become one keep both their notes" {
  revisions = reopened([stock(2, reds, note: "A."), stock(9, reds, note: "B.")], [stock(10, reds)])
  expect numbers(revisions) == [(2, 10), (9, 0)]
  expect moves_after_all(revisions) == [stock(10, reds, note: "A. B.")]
}
