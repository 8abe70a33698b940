// One season's closing herd is the next one's opening herd.
import ./herd { Class, Group }
import ./ledger { Ledger }
import ./moves { Move, closing_day, max_head }
import ./statement { closing, figure }

// In the new season, every animal may move up once more.
pub fn opening_after(ledger: Ledger) -> List<Move> {
  var moves = List<Move>()
  for card in ledger.cards(closing_day) {
    group = Group { ..card.group, standing: :carried_in }

    // Several entries can add up to a card that's too large for one.
    for carried in 0..card.head by max_head {
      moves.push(Move {
        day: 0,
        head: min(card.head - carried, max_head),
        group,
        change: :arrive(:opening),
      })
    }
  }

  moves
}

// The classes that don't open as the season before closed, as after a late change to that one.
pub fn classes_out_of_step(earlier: Ledger, later: Ledger) -> List<Class> {
  Class.all.filter(class => closing(earlier, class) != figure(later, :opening, class))
}
