// The rows of the year-end table, which the page and the spreadsheet share.
import csv
import ./farm { Season }
import ./herd { Class }
import ./moves { closing_day }
import ./paddock { difference }
import ./statement { Line, closing, figure }

// There's a figure for each of `Class.all`, which is none where the farmer hasn't counted.
pub data Row { title: Text, figures: List<Int?> }

pub fn Row.total(self) -> Int? {
  if @figures.has(none) { none } else { @figures.sum(head => head else 0) }
}

fn row_of(title: Str, head_of: fn(Class) -> Int?) -> Row {
  Row { title, figures: Class.all.map(class => head_of(class)) }
}

pub fn line_row(season: Season, line: Line) -> Row {
  row_of(line.title, class => figure(season.ledger, line, class))
}

// The rarer lines are left out while they have nothing on them.
pub fn lines_in_use(season: Season) -> List<Line> {
  Line.all.filter(
    line => line is not :found | :missing | :corrected_in | :corrected_out
      or line_row(season, line).total() != 0
  )
}

pub fn closing_row(season: Season) -> Row {
  row_of("Closing count", class => closing(season.ledger, class))
}

pub fn away_row(season: Season) -> Row {
  away = season.ledger.cards(closing_day).filter(card => card.group.place == :away)
  row_of(
    "of which away grazing",
    class => away.filter(card => card.group.class == class).sum(card => card.head),
  )
}

pub fn counted_row(season: Season) -> Row {
  row_of("Farmer's total", class => season.count.total(class))
}

pub fn difference_row(season: Season) -> Row {
  row_of("Counted less books", class => difference(season.ledger, season.count, class))
}

pub fn spreadsheet(farm_name: Str, season: Season) -> Text {
  var writer = csv.Writer.for_people(',')
  writer.write_row(
    ["{farm_name} {season.calendar.title()}"] + Class.all.map(class => "{class.title}") + ["Herd"]
  )
  totals = [closing_row(season), away_row(season), counted_row(season), difference_row(season)]
  for row in lines_in_use(season).map(line => line_row(season, line)) + totals {
    figures = (row.figures + [row.total()]).map(head => head.map(it => "{it}") else "")
    writer.write_row([row.title] + figures)
  }

  // Without this mark, Excel garbles the macrons in a name.
  "\u{feff}{writer.take_text()}"
}
