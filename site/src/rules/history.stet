// How the herd's size changes through a season.
import ./counts { count_class }
import ./herd { Class }
import ./ledger { Ledger }
import ./moves { Day }

// The count of each class, in the order of `Class.all`, from this day until the next step.
pub data Step { day: Day, counts: List<Int> }

// There's a step for each day that has a move, in order.
pub fn steps_of(ledger: Ledger) -> List<Step> {
  var steps = List<Step>()
  for day in ledger.moves.map(move => move.day).sorted() {
    if steps.last()?.day == day { continue }
    steps.push(Step { day, counts: Class.all.map(class => count_class(ledger.moves, class, day)) })
  }

  steps
}
