// Only one form is open at a time, and any part of the page can open it.
import ../books
import ../rules/counts { Card }
import ../rules/moves { Arrival, Change, Move }
import ./aging_form { AgingForm }
import ./arrival_form { ArrivalForm }
import ./move_form { MoveForm, usual_head }

pub type Form = new_entry(Move) | recorded(Move) | arrival(Arrival) | aging

var current: Form? = none

pub fn open(form: Form) { @current = form }

// Starts an entry for the card, on the board's date.
pub fn start_move(card: Card, change: Change) {
  open(:new_entry(Move {
    day: books.day,
    head: usual_head(change, card.head),
    group: card.group,
    change,
  }))
}

fn close() { @current = none }

pub view OpenForm() {
  form = @current else return

  match form {
    :aging => <AgingForm on.close={close()}/>
    :arrival(arrival) => <ArrivalForm first_choice={arrival} original={none} on.close={close()}/>
    :new_entry(draft) => <MoveForm draft={draft} is_recorded={false} on.close={close()}/>
    :recorded(move) => if move.change is :arrive(arrival) {
      <ArrivalForm first_choice={arrival} original={move} on.close={close()}/>
    } else {
      <MoveForm draft={move} is_recorded={true} on.close={close()}/>
    }
  }
}
