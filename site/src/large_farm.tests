import test_tabs { css }
import ./helpers {
  adjust, card, class_totals, differences, fill_move, listed, open_farm, open_tally, record_move,
  show_season,
}
import ./rules/fixtures { farm_of, farm_with, season_with }
import ./rules/herd { Class, Group, sex_in }
import ./rules/moves { Head, Move, max_head }
import ./rules/season { Season }

// A hundred groups of that size, twenty to a class, which each lose 14 animals one at a time.
fn large_season(year: Int, head: Head) -> Season {
  var moves = List<Move>()
  for number in 0..100 {
    class = Class.all[number % 5]
    group = Group { name: "Mob {number.zero_pad(2)}", class, sex: sex_in(class, :female) }
    moves.push(Move { day: 0, head, group, change: :arrive(:opening) })
    for loss in 0..14 {
      moves.push(Move { day: number + loss * 20, head: 1, group, change: :leave(:died) })
    }
  }

  var season = season_with(moves, year: year)
  for class in Class.all {
    season.count.set(class, :home, [3348, 4092, 3720, 3720, 3720][Int(class)])
  }

  season
}

test "a farm with three seasons of 1,500 entries can still be worked on" with test_tabs {
  set_time_limit(180s)
  tab = open_farm(farm_of([
    large_season(2023, 228), large_season(2024, 214), large_season(2025, 200),
  ]))
  record_move(tab, "Mob 03", "Sold", 6, "2026-05-31")
  expect class_totals(tab) == ["3720", "3720", "3720", "3714", "3720"]
  open_tally(tab)
  tab.click("Record the move up")
  expect differences(tab) == ["0", "0", "0", "+6", "0", "+6"]
}

test "so can one in which every group is out of step, as far as its true herd goes" with test_tabs {
  set_time_limit(180s)
  tab = open_farm(farm_of([2023, 2024, 2025].map(year => large_season(year, 200))))
  record_move(tab, "Mob 03", "Sold", 158, "2026-05-31")
  expect class_totals(tab) == ["3720", "3720", "3720", "3562", "3720"]
  open_tally(tab)
  tab.click("Record the move up")
  expect tab.is_visible(
    "That would leave Mob 00 28 head short on 31 May 2026, with 186 moved up to yearlings that day. "
      + "The opening stock for 2024/25 is out of step, so carry forward again in that season."
  )
}

// A hundred groups of 200 cows, which each go to grazing and back seven times.
fn travelling_season(year: Int) -> Season {
  var moves = List<Move>()
  for number in 0..100 {
    group = Group { name: "Mob {number.zero_pad(2)}", class: :cows }
    moves.push(Move { day: 0, head: 200, group, change: :arrive(:opening) })
    for trip in 0..7 {
      day = 1 + number + trip * 30
      moves.push(Move { day, head: 200, group, change: :shift(:away) })
      away = Group { ..group, place: :away }
      moves.push(Move { day: day + 10, head: 200, group: away, change: :shift(:home) })
    }
  }

  season_with(moves, year: year)
}

test "a late death is carried through three seasons of 1,500 entries" with test_tabs {
  set_time_limit(180s)
  tab = open_farm(farm_of([2023, 2024, 2025].map(travelling_season)))
  show_season(tab, "2025/26", "2023/24")
  fill_move(tab, "Mob 03", "Died", 1, "2023-06-01")
  expect listed(tab).count(row => row.ends_with("200 199")) == 14 + 15 + 15
  tab.click(adjust)
  show_season(tab, "2023/24", "2025/26")
  expect class_totals(tab)[3] == "19999" and tab.count(css(".notice.warns")) == 0
}

test "a shortfall that goes round the largest trip still ends in a refusal" with test_tabs {
  set_time_limit(180s)
  group = Group { name: "Mob", class: :cows }
  out = Move { day: 100, head: max_head, group, change: :shift(:away) }
  tab = open_farm(farm_with([
    Move { ..out, day: 0, change: :arrive(:opening) },
    out,
    Move { ..out, group: Group { ..group, place: :away }, change: :shift(:home) },
    Move { ..out, change: :leave(:sold) },
  ]))
  tab.type("Board date", "2025-07-01")
  fill_move(tab, "Mob", "Died", 1, "2025-07-01")
  expect tab.has_text(css("dialog [role=alert]"), "1 head short on 9 Sep 2025, with 99999 sold")
}

// First calvers go through 1,398 joins, which are entered last first, among a hundred mobs of cows.
fn boxed_season(year: Int) -> Season {
  mobs = List.filled_by(100, number => Group { name: "Mob {number.zero_pad(2)}", class: :cows })
  heifers = Group { name: "Calvers", class: :heifers }
  calvers = Group { ..heifers, class: :cows, standing: :moved_up }
  var moves = mobs.map(group => Move { day: 0, head: 200, group, change: :arrive(:opening) })
  for step in reverse 0..1398 {
    group = if step == 0 { calvers } else { mobs[(step - 1) % 100] }
    moves.push(Move {
      day: 1 + step / 4,
      head: 10,
      group,
      change: :join(mobs[step % 100].name, :carried_in),
    })
  }

  moves.push(Move { day: 0, head: 10, group: heifers, change: :arrive(:opening) })
  moves.push(Move { day: 0, head: 10, group: heifers, change: :move_up(:cows) })
  season_with(moves, year: year)
}

test "a mob can be joined in a farm with three seasons of 1,500 entries, nearly all joins"
    with test_tabs {
  set_time_limit(180s)
  tab = open_farm(farm_of([2023, 2024, 2025].map(boxed_season)))
  tab.press_in(card("Mob 03"), "enter")
  tab.click("Join another mob")
  expect tab.count(css(".mobs label")) == 99
  tab.click(css(".mobs label", showing: "Mob 97"))
  tab.click("Record")
  expect tab.texts(css(".mob-title", showing: "Mob 97")) == ["Mob 97 410"]
  expect class_totals(tab)[3] == "20010"
}
