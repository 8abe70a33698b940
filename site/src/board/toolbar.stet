import icons { Icon }
import ../books
import ../forms/arrival_form { ArrivalDraft }
import ../forms/forms

pub view Toolbar() {
  live is_setting_up = books.day == 0 or books.ledger.moves.is_empty()
  live draft = ArrivalDraft {
    arrival: if @is_setting_up { :opening } else { :born },
    day: books.day,
  }

  <div class="row toolbar">
    <p>
      if books.ledger.moves.is_empty() {
        "Start by adding each group that the farm owned on "<b>{books.calendar.label(0)}</b>"."
      } else {
        "Drag a card to record a move on "<b>{books.calendar.label(books.day)}</b>
        ", or click one to split or join it."
      }
    </p>
    <button on.click={forms.open(:aging)}>
      <Icon name={icons.chevrons_right}/>"Yearly move up"
    </button>
    <button class="primary" on.click={forms.open(:arrival(@draft))}>
      <Icon name={icons.plus}/>"Add animals"
    </button>
  </div>
}
