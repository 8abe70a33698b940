// Every entry of the season, to search, change or delete.
import fields
import icons { Icon }
import time { Date }
import extra/data_table { DataTable }
import ./books
import ./forms/forms
import ./rules/moves { Move }
import ./rules/words { describe, entry_kind, outcome }

// `position` is the entry's place in the ledger.
data Row {
  position: Int,
  date: Date,
  group: Text,
  class: Text,
  kind: Text,
  outcome: Text,
  head: Int,
  note: Text,
}

Row is fields.Fields

fn row_for(position: Int, move: Move) -> Row {
  Row {
    position,
    date: books.calendar.date(move.day),
    group: move.group.name,
    class: move.group.class.title,
    kind: entry_kind(move.change),
    outcome: outcome(move.change),
    head: move.head,
    note: move.note,
  }
}

pub view Journal() {
  live rows = List.filled_by(books.ledger.moves.size, at => row_for(at, books.ledger.moves[at]))
  live columns = [
    data_table.column("date", "Date"),
    data_table.column("group", "Group"),
    data_table.column("class", "Class", filter: true),
    data_table.column("head", "Head"),
    data_table.column("kind", "What happened", filter: true, also_shows: ["outcome"]),
    data_table.column("note", "Note", cell_class: "wrap"),
    data_table.actions_column("Change or delete", width: 96),
  ]
  live table =
    data_table.table(@rows.reversed(), row => "{row.position}", @columns, default_sort: "-date")

  <div class="leaf journal" tabindex="-1">
    <DataTable table={@table} label="Entries" empty="Nothing has been recorded this season.">
      view cell(row, field) {
        move = books.ledger.moves.get(row.position) else return
        match field {
          "date" => "{books.calendar.label(move.day)}"
          "class" => <span class="class-dot of-{move.group.class.name}">{row.class}</span>
          "kind" => "{row.outcome}"
          "actions" => <span class="entry-actions" tabindex="-1"><Actions move={move}/></span>
          else => "{@table.cell_text(row, field)}"
        }
      }
    </DataTable>
  </div>
}

view Actions(move: Move) {
  <button
    class="icon ghost small"
    aria-label="Change {describe(move)}"
    data-tip="Change"
    on.click={forms.open(:recorded(move))}
  >
    <Icon name={icons.pencil}/>
  </button>

  // When an entry goes, its row passes to another, which may say just the same. The key replaces
  // this button then, so the focus falls back to the row or the journal, where Enter does nothing.
  <button
    key={(move, books.ledger.moves.size)}
    class="icon ghost small"
    aria-label="Delete {describe(move)}"
    data-tip="Delete"
    on.click={if books.delete(move) == :has_offer { forms.open(:deletion(move)) }}
  >
    <Icon name={icons.trash_2}/>
  </button>
}
