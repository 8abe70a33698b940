// One season's closing herd is the next one's opening herd.
import ./animals { no_group_is_of_the_wrong_sex }
import ./counts { Card, class_count, count_group, group_count, head_of_class, head_of_group }
import ./herd { Class, Group, Standing }
import ./ledger { Ledger, keeps_the_rules }
import ./moves { Move, closing_day, max_head }
import ./statement { closing, figure, line_total }
import ./turns { only_a_round_trip_is_held_up }

// How many of the cards' animals open the next season in this group. They keep their name, class,
// sex and place, and may all move up once more.
spec fn carried_into(cards: [Card], group: Group) -> Int {
  if group.standing != :carried_in { return 0 }
  Standing.all.sum(standing => head_of_group(cards, Group { ..group, standing }))
}

// Whether `opening` is the herd that `earlier` closed with, and nothing else.
pub spec fn is_carried_from(earlier: [Move], opening: [Move]) -> Bool {
  (every move in opening { move.day == 0 and move.change == :arrive(:opening) })
    and (every class: Class {
      line_total(opening, :opening, class) == class_count(earlier, class, closing_day)
    })
    and every group: Group {
      group_count(opening, group, 0)
        == if group.standing == :carried_in {
          Standing.all.sum(
            standing => group_count(earlier, Group { ..group, standing }, closing_day)
          )
        } else {
          0
        }
    }
}

pub fn opening_after(ledger: Ledger) -> List<Move> {
  claim is_carried_from(ledger.moves, result)

  // So a new season can always be opened.
  claim keeps_the_rules(result)

  var moves = List<Move>()
  cards = ledger.cards(closing_day)
  proof no_group_is_of_the_wrong_sex(ledger)
  for at, card in cards {
    invariant every move in moves { move.change == :arrive(:opening) and move.is_possible() }
    invariant every class: Class {
      line_total(moves, :opening, class) == head_of_class(cards[..at], class)
    }

    invariant every other: Group {
      group_count(moves, other, 0) == carried_into(cards[..at], other)
    }

    group = Group { ..card.group, standing: :carried_in }

    // Several entries can add up to a card that's too large for one.
    var carried = 0
    while carried < card.head {
      invariant every move in moves { move.change == :arrive(:opening) and move.is_possible() }
      invariant every class: Class {
        line_total(moves, :opening, class)
          == head_of_class(cards[..at], class) + if class == group.class { carried } else { 0 }
      }

      invariant every other: Group {
        group_count(moves, other, 0)
          == carried_into(cards[..at], other) + if other == group { carried } else { 0 }
      }

      head = min(card.head - carried, max_head)
      moves.push(Move { day: 0, head, group, change: :arrive(:opening) })
      carried += head
    }
  }

  proof opening_stock_alone_keeps_the_rules(moves)
  moves
}

proof fn opening_stock_alone_keeps_the_rules(moves: [Move]) {
  require every move in moves { move.change == :arrive(:opening) and move.is_possible() }

  claim keeps_the_rules(moves)

  only_a_round_trip_is_held_up(moves)
}

// Puts what was written about a group's old opening stock on the first of its new entries.
pub fn with_notes_from(replaced: [Move], opening: [Move]) -> List<Move> {
  claim result.size == opening.size
  claim every at, move in result { move == Move { ..opening[at], note: move.note } }

  noted = replaced.filter(move => move.change == :arrive(:opening) and not move.note.is_empty())
  List.filled_by(opening.size, at => {
    move = opening[at]
    if opening[..at].any(it => it.group == move.group) { return move }
    Move { ..move, note: noted.filter(it => it.group == move.group).map(it => it.note).join(" ") }
  })
}

// How a season's opening stock differs from the herd that the one before closed with.
pub type Mismatch = counts(List<Class>) | groups(List<Group>)

pub spec fn is_in_step(earlier: Ledger, later: Ledger) -> Bool {
  is_carried_from(earlier.moves, later.moves.filter(move => move.change == :arrive(:opening)))
}

pub fn mismatch_between(earlier: Ledger, later: Ledger) -> Mismatch? {
  claim (result is none) == is_in_step(earlier, later)

  classes = classes_out_of_step(earlier, later)
  if not classes.is_empty() { return :counts(classes) }

  // A late split or shift changes no class's count.
  carried = opening_after(earlier)
  entered = later.moves.filter(move => move.change == :arrive(:opening))
  groups = groups_that_differ(carried, entered)
  if groups.is_empty() { none } else { :groups(groups) }
}

fn groups_that_differ(carried: [Move], entered: [Move]) -> List<Group> {
  require every move in carried { move.change == :arrive(:opening) }
  require every move in entered { move.change == :arrive(:opening) }

  claim every group: Group {
    result.has(group) == (group_count(carried, group, 0) != group_count(entered, group, 0))
  }

  (carried.map(move => move.group) + entered.map(move => move.group)).filter(
    group => count_group(carried, group, 0) != count_group(entered, group, 0)
  )
}

// The classes that don't open as the season before closed, as after a late change to that one.
fn classes_out_of_step(earlier: Ledger, later: Ledger) -> List<Class> {
  claim every class: Class {
    result.has(class)
      == (line_total(later.moves, :opening, class)
        != class_count(earlier.moves, class, closing_day))
  }

  Class.all.filter(class => closing(earlier, class) != figure(later, :opening, class))
}
