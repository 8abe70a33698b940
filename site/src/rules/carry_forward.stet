// One season's closing herd is the next one's opening herd.
import ./counts { class_count, head_of_class }
import ./herd { Class, Group }
import ./ledger { Ledger }
import ./moves { Move, closing_day, max_head }
import ./statement { closing, figure, line_total }

// In the new season, every animal may move up once more.
pub fn opening_after(ledger: Ledger) -> List<Move> {
  claim every class: Class {
    line_total(result, :opening, class) == class_count(ledger.moves, class, closing_day)
  }

  var moves = List<Move>()
  cards = ledger.cards(closing_day)
  for at, card in cards {
    group = Group { ..card.group, standing: :carried_in }

    // Several entries can add up to a card that's too large for one.
    var carried = 0
    while carried < card.head {
      invariant every class: Class {
        line_total(moves, :opening, class)
          == head_of_class(cards[..at], class) + if class == group.class { carried } else { 0 }
      }

      head = min(card.head - carried, max_head)
      moves.push(Move { day: 0, head, group, change: :arrive(:opening) })
      carried += head
    }
  }

  moves
}

// The classes that don't open as the season before closed, as after a late change to that one.
pub fn classes_out_of_step(earlier: Ledger, later: Ledger) -> List<Class> {
  Class.all.filter(class => closing(earlier, class) != figure(later, :opening, class))
}
