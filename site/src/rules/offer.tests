import ./fixtures { entry, farm_by_season, stock }
import ./herd { Group }

const this_year = Calendar { year: 2025 }
const reds = Group { name: "Reds", class: :cows }
const reds_away = Group { ..reds, place: :away }
const blues = Group { ..reds, name: "Blues" }

const death = Move { day: 10, head: 1, group: reds, change: :leave(:died) }
const trip_out = Move { day: 20, head: 10, group: reds, change: :shift(:away) }

// Each season's changes, as their old and new numbers.
fn listed(farm: Farm, change: Edit) -> List<List<(Int, Int)>> {
  offer = offer_for(farm, this_year, change) else panic("the edit fits")
  offer.seasons.map(
    season => season.changes().map(it => (Int(it.before()?.head else 0), Int(it.head)))
  )
}

fn short(year: Int, move: Move, by: Int) -> Objection {
  Objection { calendar: Calendar { year }, refusal: :short(move, by) }
}

test "each kind of late docket gets the offer, and is given as the cause" {
  (opening, stray) = (stock(9, reds), stock(2, reds))
  farm = farm_by_season([[opening, stray, death, trip_out]])
  (change, cause) = each(
    (Edit.record([Move { ..death, change: :leave(:sold) }]), "1 sold on 11 Jun 2025"),
    (:record([Move { ..death, day: 20, change: :leave(:missing) }]), "1 missing on 21 Jun 2025"),
    (:amend(death, Move { ..death, head: 2 }), "2 died on 11 Jun 2025"),
    (:amend(opening, stock(8, reds)), "9 on hand at opening on 1 Jun 2025 was changed to 8"),
    (:delete(stray), "2 on hand at opening on 1 Jun 2025 was deleted"),
  )
  offer = offer_for(farm, this_year, change) else panic("the edit fits")
  expect offer.seasons[0].changes().map(it => it.note) == ["Was 10, before {cause}."]
}

test "an edit that fits needs no offer, and other kinds get none" {
  calves = Group { name: "Reds", class: :calves, standing: :new }
  (born, shift) = (entry(5, 10, calves, :arrive(:born)), Move { ..trip_out, group: calves })
  split = entry(30, 10, Group { ..calves, place: :away }, :split("Blues"))
  farm = farm_by_season([[born, shift, split]])
  expect offer_for(farm, this_year, :amend(born, Move { ..born, head: 11 })) is none
  change = each(
    Edit.record([entry(10, 1, calves, :split("Blues"))]),
    :delete(shift),
    :amend(shift, Move { ..shift, head: 9 }),
    :amend(shift, Move { ..shift, change: :leave(:sold) }),
    :amend(born, Move { ..born, day: 21 }),
    :amend(born, Move { ..born, day: 21, head: 9 }),
    :amend(born, Move { ..born, head: 9, group: Group { ..calves, name: "Pinks" } }),
  )
  expect offer_for(farm, this_year, change) fails Objection { refusal: :short(_, _), .. }
}

test "the refusal names the sale that's still short, and not the move before it" {
  sale = entry(30, 9, reds_away, :leave(:sold))
  farm = farm_by_season([[stock(10, reds), trip_out, sale]])
  expect listed(farm, :record([death])) == [[(10, 9)]]
  expect offer_for(farm, this_year, :record([Move { ..death, head: 3 }])) fails short(2025, sale, 2)
}

test "a round trip isn't cut down, whether it's short of animals or passes a shortfall round" {
  trip: List<Move> = [trip_out, entry(20, 10, reds_away, :shift(:home))]
  (reclass, sale) = (entry(20, 10, reds, :move_back(:heifers)), entry(20, 10, reds, :leave(:sold)))
  short_trip: List<Move> = [
    entry(20, 4, reds, :shift(:away)),
    entry(20, 4, reds_away, :shift(:home)),
  ]
  (moves, named) = each((trip, trip_out), ([reclass] + short_trip, reclass), (trip + [sale], sale))
  expect offer_for(farm_by_season([[stock(10, reds)] + moves]), this_year, :record([
    death,
  ])) fails short(2025, named, 1)
}

test "the herd is carried into every later season, even one with nothing to adjust" {
  farm = farm_by_season([[stock(10, reds)], [trip_out, stock(10, reds)], [stock(10, reds_away)]])
  expect listed(farm, :record([death])) == [[], [(10, 9), (10, 9)], [(10, 9)]]
}

test "a later season that was out of step is put in step, and the list says so" {
  farm = farm_by_season([[stock(10, reds), stock(3, blues), trip_out], [stock(10, reds_away)]])
  expect listed(farm, :record([death])) == [[(10, 9)], [(10, 9), (0, 3)]]
}

test "it stops at a season that already couldn't take the herd" {
  too_many: List<Move> = [stock(10, reds_away), stock(2, blues), entry(5, 2, blues, :shift(:away))]
  var farm = farm_by_season([[stock(10, reds), trip_out], too_many, [stock(10, reds_away)]])
  before = copy farm
  offer = offer_for(farm, this_year, :record([death])) else panic("the edit fits")
  offer.record_in(edit farm)
  expect offer.seasons.size == 1 and farm.seasons[1..] == before.seasons[1..]
}

test "there's no offer if it would leave such a season shorter still" {
  too_many: List<Move> = [stock(12, reds_away), entry(5, 12, reds_away, :shift(:home))]
  farm = farm_by_season([[stock(10, reds), trip_out], too_many, [stock(12, reds)]])
  expect offer_for(farm, this_year, :record([death])) fails short(2025, trip_out, 1)
}

test "an offer in a season that's out of step has to fit the true herd too" {
  (next_year, shift) = (Calendar { year: 2026 }, Move { ..trip_out, head: 9 })
  sale = entry(30, 8, reds_away, :leave(:sold))
  farm = farm_by_season([[stock(10, reds), death], [stock(10, reds), shift, sale]])
  for head in [1, 2] {
    expect offer_for(farm, next_year, :record([Move { ..death, head }])) fails short(2026, shift, 1)
  }

  // The Blues are in step, so they still get theirs.
  blues_away = Move { ..trip_out, group: blues }
  other = farm_by_season([
    [stock(10, reds), stock(10, blues), death],
    [stock(10, reds), stock(10, blues), blues_away],
  ])
  expect offer_for(other, next_year, :record([Move { ..death, group: blues }])) is not none
}

test "a season isn't left short because the one before it was out of step" {
  // The second season opens with Blues that the first doesn't have, or the other way round.
  (in_first, in_second) = each((3, 4), (4, 3))
  sale = entry(5, 4, blues, :leave(:sold))
  farm = farm_by_season([
    [stock(10, reds), stock(in_first, blues), trip_out],
    [stock(10, reds_away), stock(in_second, blues)],
    [stock(10, reds_away), stock(4, blues), sale, entry(5, 10, reds_away, :shift(:home))],
  ])
  if in_first == 3 {
    expect offer_for(farm, this_year, :record([death])) fails short(2027, sale, 1)
  } else {
    expect listed(farm, :record([death])) == [[(10, 9)], [(10, 9), (3, 4)], [(10, 9), (10, 9)]]
  }
}

test "an offer isn't recorded in books that have changed" {
  var farm = farm_by_season([[stock(10, reds), trip_out]])
  offer = offer_for(farm, this_year, :record([death])) else panic("the edit fits")
  farm.seasons[0].count.set(:cows, :home, 1)
  changed = copy farm
  expect offer.record_in(edit farm) fails BooksHaveChanged {}
  expect farm == changed
}
