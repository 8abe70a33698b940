// The opening-to-closing table, with the farmer's count under it.
import widgets/menus
import ../board/pictures { Animal }
import ../books
import ../rules/herd { Class, Place }
import ../rules/report { Row }
import ../rules/statement { Line, Side, moves_behind }
import ../rules/words { describe }

pub view StatementTable() {
  <table class="statement" aria-label="Opening to closing">
    <thead>
      <tr>
        <td></td>
        for class in Class.all {
          <th scope="col" class="of-{class.name}"><Animal class={class}/>{class.title}</th>
        }
        <th scope="col">"Herd"</th>
      </tr>
    </thead>
    <tbody class="balance"><Lines side={:opening}/></tbody>
    <tbody class="arrivals"><Lines side={:arrivals}/></tbody>
    <tbody class="departures"><Lines side={:departures}/></tbody>
    <tbody class="closing">
      <PlainRow class="balance" row={report.closing_row(books.season)}/>
      <PlainRow class="aside" row={report.away_row(books.season)}/>
    </tbody>
    <tbody class="counted">
      for place in Place.all { <CountRow place={place}/> }
      <PlainRow class="balance" row={report.counted_row(books.season)}/>
    </tbody>
    <tfoot><DifferenceRow row={report.difference_row(books.season)}/></tfoot>
  </table>
}

view Lines(side: Side) {
  for line in report.lines_in_use(books.season).filter(line => line.side == side) {
    row = report.line_row(books.season, line)
    <tr>
      <th scope="row">{row.title}</th>
      for class in Class.all {
        <td><Figure line={line} class={class} head={row.figures[Int(class)]}/></td>
      }
      <td>{figure_text(row.total())}</td>
    </tr>
  }
}

// A figure opens the list of the entries that it adds up.
view Figure(line: Line, class: Class, head: Int?) {
  if head == 0 {
    <span class="nil">"–"</span>
  } else {
    <menus.Popover class="plain figure" popup_label="{class.title}: {line.title}">
      view label() { {figure_text(head)} }
      <ul class="behind">
        for at, move in moves_behind(books.ledger, line, class) key at {
          <li><small>"{books.calendar.label(move.day)} "</small>{describe(move)}</li>
        }
      </ul>
    </menus.Popover>
  }
}

view PlainRow(row: Row, ...tr) {
  <tr ...>
    <th scope="row">{row.title}</th>
    for at, head in row.figures + [row.total()] key at { <td>{figure_text(head)}</td> }
  </tr>
}

view CountRow(place: Place) {
  whereabouts = place.title.lower_ascii()

  <tr>
    <th scope="row">"Counted {whereabouts}"</th>
    for class in Class.all {
      <td>
        <input
          inputmode="numeric"
          aria-label="{class.title} counted {whereabouts}"
          value={books.season.count.get(class, place)}
          on.change={books.enter_count(class, place, value)}
        />
      </td>
    }
    <td></td>
  </tr>
}

view DifferenceRow(row: Row) {
  <tr class="balance">
    <th scope="row">{row.title}</th>
    for at, gap in row.figures + [row.total()] key at {
      <td>
        match gap {
          none => ""
          some(0) => <span class="agrees">"0"</span>
          some(head) => <span class="differs">
            if head > 0 { "+{head}" } else { "−{-head}" }
          </span>
        }
      </td>
    }
  </tr>
}

fn figure_text(head: Int?) -> Text { head?.with_commas() else "" }
