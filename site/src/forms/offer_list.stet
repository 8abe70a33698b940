// Shows every entry that would change to make room for a late docket, and offers to change them.
import fields
import extra/data_table
import ../rules/calendar { Calendar }
import ../rules/offer { Offer }
import ../rules/revisions { Revision }
import ../rules/words { action_title, kind_of, outcome }

pub view OfferList(offer: Offer) {
  <section class="offer" aria-label="Later entries">
    <p>"It fits if these entries are changed too."</p>
    for season in offer.seasons key season.calendar.year {
      changes = season.changes()
      if not changes.is_empty() {
        <SeasonChanges calendar={season.calendar} changes={changes}/>
      }
    }
  </section>
}

// The button doesn't submit the form, so Enter in a field never presses it.
pub view OfferButton(offer: Offer, on.take) {
  <div class="take-offer">
    <p role="status">"{offer.change_count().with_noun("entry", "entries")} would change."</p>
    <button type="button" class="primary" on.click={on.take()}>
      "Record and adjust later entries"
    </button>
  </div>
}

// `position` is the change's place in the list.
data Row { position: Int, date: Text, group: Text, card: Text, kind: Text, was: Int, now: Int }

Row is fields.Fields

fn row_for(position: Int, revision: Revision, calendar: Calendar) -> Row {
  move = revision.entry
  Row {
    position,
    date: calendar.label(move.day),
    group: move.group.name,
    card: kind_of(move.group),
    kind: if move.change is :arrive(_) { action_title(move.change) } else { outcome(move.change) },
    was: revision.before()?.head else 0,
    now: revision.head,
  }
}

view SeasonChanges(calendar: Calendar, changes: List<Revision>) {
  live rows = List.filled_by(changes.size, at => row_for(at, changes[at], calendar))
  live columns = [
    data_table.column("date", "Date", sortable: false),
    data_table.column("group", "Group", sortable: false, cell_class: "wrap"),
    data_table.column("kind", "What happened", sortable: false, cell_class: "wrap"),
    data_table.column("was", "Was", sortable: false),
    data_table.column("now", "Now", sortable: false),
  ]
  live table = data_table.table(@rows, row => "{row.position}", @columns, is_paged: false)

  <h3>"Season {calendar.title()}"</h3>
  <data_table.Table table={@table} label="Changes in {calendar.title()}">
    // The table's own body would only draw the rows that are in view.
    view body() {
      for index, row in @table.page key row.id {
        <data_table.TableRow table={@table} index={index} row={row}>
          view cell(change, field) {
            match field {
              "group" => {
                "{change.group} "<small class="muted">{change.card}</small>
              }
              "now" if change.now == 0 => { "0 "<small class="muted">"Removed"</small> }
              else => "{@table.cell_text(change, field)}"
            }
          }
        </data_table.TableRow>
      }
    }
  </data_table.Table>
}
