import json
import test_tabs { css, open_tab }
import ./helpers { class_totals, differences, open_tally, record_move }
import ./rules/calendar { Calendar }
import ./rules/farm { Farm, Season }
import ./rules/herd { Class, Group, sex_in }
import ./rules/ledger { Ledger }
import ./rules/moves { Move }

// A hundred groups of 200, twenty to a class, which each lose 14 animals one at a time.
fn large_season(year: Int) -> Season {
  var moves = List<Move>()
  for number in 0..100 {
    class = Class.all[number % 5]
    group = Group { name: "Mob {number.zero_pad(2)}", class, sex: sex_in(class, :female) }
    moves.push(Move { day: 0, head: 200, group, change: :arrive(:opening) })
    for loss in 0..14 {
      moves.push(Move { day: number + loss * 20, head: 1, group, change: :leave(:died) })
    }
  }

  var season = Season { calendar: Calendar { year }, ledger: Ledger.of(moves) }
  for class in Class.all {
    season.count.set(class, :home, [3348, 4092, 3720, 3720, 3720][Int(class)])
  }

  season
}

test "a farm with three seasons of 1,500 entries can still be worked on" with test_tabs {
  set_time_limit(180s)
  tab = open_tab("/")
  tab.store(:unsent, "farm", json.encode(Farm {
    name: "Station",
    seasons: [2023, 2024, 2025].map(large_season),
  }))

  record_move(tab, "Mob 03", "Sold", 6, "2026-05-31")
  expect class_totals(tab) == ["3720", "3720", "3720", "3714", "3720"]
  open_tally(tab)
  tab.click("Record the move up")
  expect differences(tab) == ["0", "0", "0", "+6", "0", "+6"]
}
