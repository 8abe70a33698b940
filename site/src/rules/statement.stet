// The opening-to-closing table.
import ./counts { class_count, count_class }
import ./herd { Class }
import ./ledger { Ledger }
import ./moves { Move, closing_day }

pub type Side = opening | arrivals | departures

pub table Line  | title: Str               | side: Side {
  opening       | "Opening count"          | :opening
  born          | "Born"                   | :arrivals
  bought        | "Bought"                 | :arrivals
  found         | "Found"                  | :arrivals
  aged_in       | "Moved up into class"    | :arrivals
  corrected_in  | "Reclassed into class"   | :arrivals
  sold          | "Sold"                   | :departures
  died          | "Died"                   | :departures
  missing       | "Missing"                | :departures
  aged_out      | "Moved up out of class"  | :departures
  corrected_out | "Reclassed out of class" | :departures
}

// Whether the move's animals are part of the class's figure on this line.
pub fn is_on_line(move: Move, line: Line, class: Class) -> Bool {
  // The table would still add up with a death on the Sold line, so this says what each line means.
  spec enters = move.destination()?.class == class
  spec leaves = move.source()?.class == class
  claim result == match line {
    :opening => enters and move.change == :arrive(:opening)
    :born => enters and move.change == :arrive(:born)
    :bought => enters and move.change == :arrive(:bought)
    :found => enters and move.change == :arrive(:found)
    :aged_in => enters and move.change is :move_up(_)
    :corrected_in => enters and move.change is :move_back(_)
    :sold => leaves and move.change == :leave(:sold)
    :died => leaves and move.change == :leave(:died)
    :missing => leaves and move.change == :leave(:missing)
    :aged_out => leaves and move.change is :move_up(_)
    :corrected_out => leaves and move.change is :move_back(_)
  }

  is_own = move.group.class == class
  match move.change {
    :arrive(:opening) => is_own and line == :opening
    :arrive(:born) => is_own and line == :born
    :arrive(:bought) => is_own and line == :bought
    :arrive(:found) => is_own and line == :found
    :leave(:sold) => is_own and line == :sold
    :leave(:died) => is_own and line == :died
    :leave(:missing) => is_own and line == :missing
    :move_up(to) => (is_own and line == :aged_out) or (to == class and line == :aged_in)
    :move_back(to) => (is_own and line == :corrected_out) or (to == class and line == :corrected_in)
    :shift(_) | :split(_) | :join(_, _) => false
  }
}

pub spec fn line_total(moves: [Move], line: Line, class: Class) -> Int {
  moves.sum(move => if is_on_line(move, line, class) { Int(move.head) } else { 0 })
}

pub fn figure(ledger: Ledger, line: Line, class: Class) -> Int {
  claim result == line_total(ledger.moves, line, class)

  var total = 0
  for move in ledger.moves {
    if is_on_line(move, line, class) { total += move.head }
  }

  total
}

// The moves that a figure adds up, by date.
pub fn moves_behind(ledger: Ledger, line: Line, class: Class) -> List<Move> {
  claim is_permutation(result, ledger.moves.filter(move => is_on_line(move, line, class)))
  claim every at in 1..result.size { result[at - 1].day <= result[at].day }

  ledger.moves.filter(move => is_on_line(move, line, class)).sorted_by(move => move.day)
}

// This is the board's count on the last day. It isn't worked out from the lines above it.
pub fn closing(ledger: Ledger, class: Class) -> Int {
  claim result == class_count(ledger.moves, class, closing_day)

  count_class(ledger.moves, class, closing_day)
}

// The table opens with what the board has on 1 June, before that day's other entries.
pub proof fn the_table_opens_as_the_board_does(ledger: Ledger, class: Class) {
  spec others = ledger.moves.filter(move => move.change != :arrive(:opening))
  claim line_total(ledger.moves, :opening, class)
    == class_count(ledger.moves, class, 0) - class_count(others, class, 0)
}

pub proof fn every_class_reconciles(moves: [Move], class: Class) {
  spec arrivals = line_total(moves, :born, class)
    + line_total(moves, :bought, class)
    + line_total(moves, :found, class)
    + line_total(moves, :aged_in, class)
    + line_total(moves, :corrected_in, class)
  spec departures = line_total(moves, :sold, class)
    + line_total(moves, :died, class)
    + line_total(moves, :missing, class)
    + line_total(moves, :aged_out, class)
    + line_total(moves, :corrected_out, class)
  claim line_total(moves, :opening, class) + arrivals - departures
    == class_count(moves, class, closing_day)

  if moves.size > 0 { every_class_reconciles(moves[..moves.size - 1], class) }
}
