// Only one form is open at a time, and any part of the page can open it.
import ../books
import ../rules/choices { choice_of, usual_head }
import ../rules/counts { Card }
import ../rules/moves { Change, Move }
import ./aging_form { AgingForm }
import ./arrival_form { ArrivalDraft, ArrivalForm }
import ./deletion_form { DeletionForm }
import ./farm_form { FarmForm }
import ./move_form { MoveDraft, MoveForm }

pub type Form =
  | new_entry(MoveDraft)
  | recorded(Move)
  // An entry that can only be deleted if later ones are adjusted.
  | deletion(Move)
  | arrival(ArrivalDraft)
  | aging
  | farm

var current: Form? = none

pub fn open(form: Form) { @current = form }

// Starts an entry for the card, on the board's date. `change` is none unless she has said what
// happened, as by a drop, since a stray Enter would record a guess.
pub fn start_move(card: Card, change: Change?) {
  open(:new_entry(MoveDraft {
    day: books.day,
    head: usual_head(change.map(choice_of), card.head),
    group: card.group,
    change,
    keeps_head: false,
  }))
}

fn close() { @current = none }

// Only another tab can change the heading while a form is open.
task close_with_its_books {
  restart on books.heading

  close()
}

pub view OpenForm() {
  form = @current else return

  match form {
    :farm => <FarmForm on.close={close()}/>
    :aging => <AgingForm on.close={close()}/>
    :arrival(draft) => <ArrivalForm draft={draft} original={none} on.close={close()}/>
    :deletion(move) => <DeletionForm move={move} on.close={close()}/>
    :new_entry(draft) => <MoveForm draft={draft} on.close={close()}/>
    :recorded(move) => if move.change is :arrive(arrival) {
      draft = ArrivalDraft { arrival, day: move.day, class: move.group.class, head: move.head }
      <ArrivalForm draft={draft} original={move} on.close={close()}/>
    } else {
      Move { day, head, group, change, .. } = move
      draft = MoveDraft { day, head, group, change, keeps_head: true }
      <MoveForm draft={draft} original={move} on.close={close()}/>
    }
  }
}
