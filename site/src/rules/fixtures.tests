// Entries, seasons and farms for tests to start from.
import ./calendar { Calendar }
import ./farm { Farm }
import ./herd { Group }
import ./ledger { Ledger }
import ./moves { Change, Day, Head, Move }
import ./season { Season }

pub fn entry(day: Day, head: Head, group: Group, change: Change) -> Move {
  Move { day, head, group, change }
}

pub fn stock(head: Head, group: Group, note: Str = "") -> Move {
  Move { day: 0, head, group, change: :arrive(:opening), note }
}

pub fn season_with(moves: List<Move>, year: Int = 2025) -> Season {
  Season { calendar: Calendar { year }, ledger: Ledger.of(moves) }
}

pub fn farm_of(seasons: List<Season>) -> Farm { Farm { name: "Rimu Downs", seasons } }

// A farm whose only season, 2025/26, has these entries.
pub fn farm_with(moves: List<Move>) -> Farm { farm_of([season_with(moves)]) }

// A farm with these entries in 2025/26, 2026/27 and so on.
pub fn farm_by_season(seasons: List<List<Move>>) -> Farm {
  farm_of(List.filled_by(seasons.size, at => season_with(seasons[at], year: 2025 + at)))
}
