// The pieces that the forms share.
import time { Date }
import widgets/dialog
import ../books
import ../rules/edits { Edit }
import ../rules/moves { Day, Head, Move }
import ../rules/offer { Offer }
import ../rules/words { describe }
import ./offer_list { OfferButton, OfferList }

// A click outside doesn't close this, since that would lose a form that's half filled.
pub view FormDialog(
  title: Str,
  detail: Str,
  accept: Str,
  objection: Text?,
  offer: Offer? = none,
  is_complete: Bool,
  on.accept,
  on.adjust: Offer,
  on.close,
  children: view(),
) {
  <dialog.AlertDialog aria-label={title} class="entry" on.close={on.close()}>
    <form on.submit={on.accept()}>
      <hgroup><h2>{title}</h2><p>{detail}</p></hgroup>
      children()
      if objection is some(reason) { <p class="alert danger" role="alert">{reason}</p> }
      if offer is some(shown) { <OfferList offer={shown}/> }
      <footer>
        if offer is some(shown) { <OfferButton offer={shown} on.take={on.adjust(shown)}/> }
        <button type="button" on.click={on.close()}>"Cancel"</button>
        <button class="primary" disabled={not is_complete or objection is not none}>
          {accept}
        </button>
      </footer>
    </form>
  </dialog.AlertDialog>
}

// A form that records `move`, in place of `original` if there is one. The move is none until the
// fields have been filled.
pub view EntryDialog(
  title: Str,
  detail: Str,
  move: Move?,
  original: Move?,
  on.close,
  children: view(),
) {
  live change = move.map(it => edit_for(it, original))
  live refused = if @change is some(change) { books.why_refused(change) } else { none }

  fn record(offer: Offer?) {
    entry = move else return
    summary = "{describe(entry)} on {books.calendar.label(entry.day)}."
    is_saved = match offer {
      some(taken) => books.take_offer(taken, summary)
      none => books.save(edit_for(entry, original), summary)
    }

    if not is_saved { return }
    books.show_day(entry.day)
    on.close()
  }

  <FormDialog
    title={title}
    detail={detail}
    accept={if original is none { "Record" } else { "Save" }}
    objection={@refused?.reason}
    offer={@refused?.offer}
    is_complete={move is not none}
    on.accept={record(none)}
    on.adjust={record(value)}
    on.close={on.close()}
  >
    children()
  </FormDialog>
}

pub fn edit_for(move: Move, original: Move?) -> Edit {
  if original is some(was) { :amend(was, move) } else { :record([move]) }
}

pub fn day_in_season(date: Date?) -> Day? { books.calendar.day_of(try date) }

pub view DateField(edit date: Date?) {
  <label>
    "Date"
    <input type="date" aria-label="Date" value={edit @date}/>
    if day_in_season(@date) is none {
      <small class="danger">
        "Choose a date in {books.calendar.title()}, from 1 June to 31 May."
      </small>
    }
  </label>
}

pub view HeadField(edit head: Head?, ...input) {
  <label>
    "How many"
    <input inputmode="numeric" aria-label="How many" value={edit @head} .../>
    if @head is none { <small>"A whole number from 1 to 99,999."</small> }
  </label>
}
