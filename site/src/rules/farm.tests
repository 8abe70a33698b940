// Generated farms, whose entries are made out of order and then changed, over several seasons.
import json
import ./aging { due_moves }
import ./counts { count_group }
import ./fixtures { farm_with }
import ./held_back { held_back_in }
import ./herd { Group, Place, sex_in }
import ./history { steps_of }
import ./ledger { Refusal }
import ./moves { Change, Day, Move, closing_day, max_head }
import ./offer { offer_for }
import ./report { Row, away_row, closing_row }

type Few = Int where 1 <= it <= 4
type Month = Int where 0 <= it <= 3

type Action =
  | enter(Month, u8, u8, Few)
  | change(Month, u8, Few)
  | remove(u8)
  | count(Class, Place, Few?)
  | next_season

type Actions = List<Action> where it.size <= 30

const changes: List<Change> = [
  :shift(:away), :shift(:home), :split("A"), :split("B"), :leave(:sold), :leave(:died),
  :move_up(:yearlings), :move_up(:heifers), :move_up(:cows), :move_up(:bulls),
  :move_back(:calves), :move_back(:yearlings), :arrive(:bought), :arrive(:found),
  :join("A", :carried_in), :join("B", :new), :join("A", :moved_up),
]

fn edit_for(season: Season, action: Action) -> Edit? {
  moves = season.ledger.moves
  match action {
    :enter(month, which_card, which_change, head) => {
      cards = season.ledger.cards(month * 30)
      card = try cards.get(which_card % max(1, cards.size))
      change = changes[which_change % changes.size]
      group = match change {
        :arrive(:found) => Group { ..card.group, standing: :found }
        :arrive(_) => Group { ..card.group, standing: :new }
        else => card.group
      }

      :record([Move { day: month * 30, head, group, change }])
    }
    :change(month, which, head) => {
      move = try moves.get(which % max(1, moves.size))
      :amend(move, Move { ..move, day: month * 30, head })
    }
    :remove(which) => :delete(try moves.get(which % max(1, moves.size)))
    :count(class, place, head) => {
      var count = season.count
      count.set(class, place, head.map(it => Int(it)))
      :recount(count)
    }
    :next_season => none
  }
}

// Which edits are refused is proved, so this only needs those that go in.
fn farm_after(actions: Actions) -> Farm {
  var farm = farm_with(Class.all.map(class => Move {
    day: 0,
    head: 6,
    group: Group { name: "A", class, sex: sex_in(class, :male) },
    change: :arrive(:opening),
  }))

  for action in actions {
    if action is :next_season { farm.add_season() }
    change = edit_for(farm.latest(), action) else continue
    farm.apply(copy farm.latest().calendar, change) catch _ { continue }
  }

  farm
}

test "a farm reads back as it was saved, by this version or the first" (actions: Actions) {
  farm = farm_after(actions)
  saved = json.encode(farm)
  expect json.try_decode<Farm>(saved) == farm
  expect json.try_decode<Farm>(saved.replace(`"stet_version":2,`, "")) == farm
}

fn expect_a_full_move_up(take ledger: Ledger, day: Day) {
  due = due_moves(ledger, day)
  expect due.all(move => move.day == day and move.group.standing == :carried_in)
  ledger.record(due)
  expect due_moves(ledger, day).is_empty()
  for card in ledger.cards(day).filter(card => card.group.standing == :carried_in) {
    class = card.group.next_class() else continue
    var trial = copy ledger
    one_more = Move { day, head: 1, group: card.group, change: :move_up(class) }
    if held_back_in(ledger.moves).has(card.group, day) {
      expect trial.record([one_more]) fails Refusal.settled(one_more)
    } else {
      expect trial.record([one_more]) fails Refusal.short(_, _)
    }
  }
}

test "the yearly move up is accepted, and takes every due animal that can go" (
  actions: Actions,
  month: Month,
) {
  expect_a_full_move_up(farm_after(actions).latest().ledger, month * 30)
}

test "the yearly move up leaves out calves that may include a stray, after a join and a reclass" {
  ledger = farm_after([
    :enter(0, 23, 27, 1),
    :enter(0, 2, 27, 2),
    :enter(0, 2, 27, 4),
    :enter(0, 2, 30, 1),
    :enter(0, 5, 14, 1),
  ]).latest().ledger
  reclassed = Group { name: "A", class: :calves, sex: :female }
  expect count_group(ledger.moves, reclassed, 0) > 0
  expect due_moves(ledger, 0).all(move => move.group != reclassed)
  expect_a_full_move_up(ledger, 0)
}

test "the yearly move up leaves no more behind than a tangle of day trips needs" {
  others_removed: List<Action> = [:remove(0), :remove(0), :remove(1), :remove(1)]
  trips: List<Action> = [
    :enter(2, 0, 0, 2), :enter(2, 1, 1, 1), :enter(0, 0, 0, 1), :enter(2, 1, 1, 2),
    :enter(2, 0, 0, 1),
  ]
  expect_a_full_move_up(farm_after(others_removed + trips).latest().ledger, 0)
}

test "the chart and the row of those away agree with the board" (actions: Actions) {
  season = farm_after(actions).latest()
  steps = steps_of(season.ledger)
  for day in [0, 29, 30, 60, 90, closing_day] {
    cards = season.ledger.cards(day)
    expect (steps.last_where(step => step.day <= day)?.counts else [0, 0, 0, 0, 0])
      == Class.all.map(class => cards.filter(it => it.group.class == class).sum(it => it.head))
  }

  groups = Set.of(season.ledger.moves.filter_map(move => move.destination())).keys()
  expect away_row(season).figures == Class.all.map(
    class => some(
      groups
        .filter(group => group.class == class and group.place == :away)
        .sum(group => count_group(season.ledger.moves, group, closing_day))
    )
  )
}

test "the yearly move up leaves behind the animals that a later day trip takes" {
  calves = Group { name: "A", class: :calves }
  var ledger = Ledger.of([
    Move { day: 0, head: 10, group: calves, change: :arrive(:opening) },
    Move { day: 100, head: 4, group: calves, change: :shift(:away) },
    Move { day: 100, head: 4, group: Group { ..calves, place: :away }, change: :shift(:home) },
  ])
  expect due_moves(ledger, 100).map(move => Int(move.head)) == [10]
  expect due_moves(ledger, 30).map(move => Int(move.head)) == [6]
  ledger.record(due_moves(ledger, 30))
}

test "a card that's too large for one entry is still carried forward whole" {
  most = Move {
    day: 0,
    head: max_head,
    group: Group { name: "A", class: :cows },
    change: :arrive(:opening),
  }

  var farm = farm_with([most, most, Move { ..most, head: 2 }])
  farm.add_season()
  expect closing_row(farm.latest()).total() == 200_000
}

// The seasons as they'd be after "Carry forward again" in each, up to the first that refuses it.
fn carried_through(farm: Farm) -> List<Season> {
  var carried: List<Season> = [farm.seasons[0]]
  for later in farm.seasons[1..] {
    var season = later
    season.apply(:reopen(opening_after(carried[carried.size - 1].ledger))) catch _ { break }
    carried.push(season)
  }

  carried
}

type OneOfThree = Int where 0 <= it <= 2
type LateActions = List<(OneOfThree, Action)> where it.size <= 30

// Half of each group is sold at the very end, so that many edits leave too few for that.
fn half_sold_in_third_season() -> Farm {
  var farm = farm_after([:next_season, :next_season])
  sales = farm.latest().ledger
    .cards(0)
    .map(card => Move { day: 90, head: 3, group: card.group, change: :leave(:sold) })
  farm.seasons[2].apply(:record(sales))
  farm
}

// How many seasons can be carried forward again in turn, starting from the one at that position.
fn reach_from(farm: Farm, at: Int) -> Int {
  carried_through(Farm { ..farm, seasons: farm.seasons[at..] }).size
}

test "an edit in any season is refused just when that season or a later one would be short" (
  actions: LateActions,
) {
  var farm = half_sold_in_third_season()
  for (at, action) in actions {
    change = edit_for(farm.seasons[at], action) else continue
    before = copy farm
    var wanted = copy before
    wanted.seasons[at].apply(change) catch _ { continue }
    if reach_from(wanted, 0) < 3 or reach_from(wanted, at) < reach_from(before, at) {
      expect farm.apply(before.seasons[at].calendar, change) fails _
      expect farm == before
    } else {
      farm.apply(before.seasons[at].calendar, change)
      expect farm == wanted
    }
  }
}

test "whatever is recorded, with or without an offer, each season can be carried forward in turn" (
  actions: LateActions,
) {
  var farm = farm_after([:next_season, :next_season])
  for (at, action) in actions {
    change = edit_for(farm.seasons[at], action) else continue
    calendar = copy farm.seasons[at].calendar
    found = offer_for(farm, calendar, change) catch _ { continue }
    if found is some(offer) { offer.record_in(edit farm) } else { farm.apply(calendar, change) }
    expect carried_through(farm).size == 3
  }

  for at in 1..3 {
    opening = opening_after(farm.seasons[at - 1].ledger)
    farm.apply(copy farm.seasons[at].calendar, :reopen(opening))
  }

  expect farm.out_of_step().is_empty()
}

test "a day trip can't take an animal that died the season before" {
  group = Group { name: "A", class: :cows }
  var farm = farm_with([Move { day: 0, head: 4, group, change: :arrive(:opening) }])
  farm.add_season()
  (first, second) = (Calendar { year: 2025 }, Calendar { year: 2026 })
  farm.apply(first, :record([Move { day: 9, head: 1, group, change: :leave(:died) }]))
  out = Move { day: each(0, 50), head: 4, group, change: :shift(:away) }
  back = Move { ..out, group: Group { ..group, place: :away }, change: :shift(:home) }
  expect farm.apply(second, :record([back, out])) fails Objection {
    calendar: second,
    refusal: :short(out, 1),
  }

  farm.apply(second, :record([back, out].map(move => Move { ..move, head: 3 })))
}

// Earlier versions only held an entry to its own season's opening stock.
fn unchecked_farm(actions: LateActions) -> Farm {
  var farm = half_sold_in_third_season()
  for (at, action) in actions {
    farm.seasons[at].apply(edit_for(farm.seasons[at], action) else continue) catch _ { continue }
  }

  farm
}

// Deletes the first entry that the books will let go, and returns whether there was one.
fn delete_an_entry(edit farm: Farm) -> Bool {
  for season in copy farm.seasons[1..] {
    for move in season.ledger.moves.filter(it => it.source() is not none) {
      farm.apply(season.calendar, :delete(move)) catch _ { continue }
      return true
    }
  }

  false
}

test "books that are already short can be read, and put right an entry at a time" (
  actions: LateActions,
) {
  var farm = unchecked_farm(actions)
  expect json.try_decode<Farm>(json.encode(farm)) == farm
  for season in copy farm.seasons {
    for move in season.ledger.moves {
      var trial = copy farm
      trial.apply(season.calendar, :amend(move, Move { ..move, note: "Checked" }))
      trial = copy farm
      if move.change is :leave(_) { trial.apply(season.calendar, :delete(move)) }
    }
  }

  while carried_through(farm).size < 3 { expect delete_an_entry(edit farm) }
}

test "a day trip by animals that were never there can be taken out again" {
  var farm = unchecked_farm([(2, :enter(3, 0, 0, 3)), (0, :remove(0)), (2, :enter(3, 4, 1, 1))])
  expect carried_through(farm).size == 2
  while carried_through(farm).size < 3 { expect delete_an_entry(edit farm) }
}

test "carrying forward again keeps every note, unless its group no longer opens the season" (
  actions: Actions,
  late_actions: Actions,
) {
  var farm = farm_after(actions)
  farm.add_season()
  for at, move in copy farm.latest().ledger.moves {
    farm.apply(copy farm.latest().calendar, :amend(move, Move { ..move, note: "({at})" }))
  }

  noted = copy farm.latest().ledger.moves
  edit earlier = farm.seasons[farm.seasons.size - 2]
  for action in late_actions {
    earlier.apply(edit_for(earlier, action) else continue) catch _ { continue }
  }

  opening = opening_after(earlier.ledger)
  farm.apply(copy farm.latest().calendar, :reopen(opening))
  for move in noted {
    expect farm.latest().ledger.moves.filter(it => it.note.contains(move.note)).map(it => it.group)
      == if opening.any(it => it.group == move.group) { [move.group] } else { [] }
  }
}
