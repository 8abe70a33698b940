// Only one form is open at a time, and any part of the page can open it.
import ../books
import ../rules/counts { Card }
import ../rules/moves { Arrival, Change, Move }
import ./aging_form { AgingForm }
import ./arrival_form { ArrivalForm }
import ./move_form { MoveForm, usual_head }

pub type Form = new_entry(Move) | arrival(Arrival) | aging

var current: Form? = none

pub fn open(form: Form) { @current = form }

// Starts an entry for the card, on the board's date.
pub fn start_move(card: Card, change: Change) {
  open(:new_entry(Move {
    day: books.day,
    head: usual_head(change, card.head),
    group: card.group,
    change,
  }))
}

pub view OpenForm() {
  form = @current else return

  match form {
    :aging => <AgingForm on.close={@current = none}/>
    :arrival(arrival) => <ArrivalForm
      first_choice={arrival}
      original={none}
      on.close={@current = none}
    />
    :new_entry(draft) => <MoveForm draft={draft} is_recorded={false} on.close={@current = none}/>
  }
}
