// The rows of the year-end table, which the page and the spreadsheet share.
import csv
import ./counts { class_count }
import ./farm { Farm }
import ./herd { Class }
import ./moves { Move, closing_day }
import ./paddock { difference }
import ./season { Season }
import ./statement { Line, Side, closing, every_class_reconciles, figure, line_total }

// There's a figure for each of `Class.all`, which is none where the farmer hasn't counted.
pub data Row { title: Text, figures: List<Int?> }

pub fn Row.total(self) -> Int? {
  claim (result is none) == @figures.has(none)
  claim if result is some(total) { total == @figures.sum(head => head else 0) }

  if @figures.has(none) { none } else { @figures.sum(head => head else 0) }
}

fn row_of(title: Str, head_of: fn(Class) -> Int?) -> Row {
  Row { title, figures: Class.all.map(class => head_of(class)) }
}

pub fn line_row(season: Season, line: Line) -> Row {
  claim result.title == line.title and result.figures.size == Class.all.size
  claim every at, class in Class.all {
    result.figures[at] == line_total(season.ledger.moves, line, class)
  }

  row_of(line.title, class => figure(season.ledger, line, class))
}

spec fn side_total(moves: [Move], lines: [Line], side: Side, class: Class) -> Int {
  lines.sum(line => if line.side == side { line_total(moves, line, class) } else { 0 })
}

// The rarer lines are left out while they have nothing on them.
pub fn lines_in_use(season: Season) -> List<Line> {
  spec moves = season.ledger.moves

  // The lines that are shown add up, under the headings that they're shown under.
  claim every class: Class {
    side_total(moves, result, :opening, class)
        + side_total(moves, result, :arrivals, class)
        - side_total(moves, result, :departures, class)
      == class_count(moves, class, closing_day)
  } by {
    every_class_reconciles(moves, class)
  }

  var lines = List<Line>()
  for at, line in Line.all {
    invariant every side: Side {
      every class: Class {
        side_total(moves, lines, side, class) == side_total(moves, Line.all[..at], side, class)
      }
    }

    if not is_rare(line) or not is_blank(season, line) { lines.push(line) }
  }

  lines
}

fn is_rare(line: Line) -> Bool { line is :found | :missing | :corrected_in | :corrected_out }

fn is_blank(season: Season, line: Line) -> Bool {
  claim result == every class: Class { line_total(season.ledger.moves, line, class) == 0 }

  Class.all.all(class => figure(season.ledger, line, class) == 0)
}

pub fn closing_row(season: Season) -> Row {
  claim result.figures.size == Class.all.size
  claim every at, class in Class.all {
    result.figures[at] == class_count(season.ledger.moves, class, closing_day)
  }

  row_of("Closing count", class => closing(season.ledger, class))
}

pub fn away_row(season: Season) -> Row {
  away = season.ledger.cards(closing_day).filter(card => card.group.place == :away)
  row_of(
    "of which away grazing",
    class => away.filter(card => card.group.class == class).sum(card => card.head),
  )
}

pub fn counted_row(season: Season) -> Row {
  claim result.figures == Class.all.map(class => season.count.total(class))

  row_of("Farmer's total", class => season.count.total(class))
}

pub fn difference_row(season: Season) -> Row {
  claim result.figures.size == Class.all.size
  claim every at, class in Class.all {
    (result.figures[at] is none) == (season.count.total(class) is none)
  }

  claim every at, class in Class.all {
    if result.figures[at] is some(gap) {
      season.count.total(class) == class_count(season.ledger.moves, class, closing_day) + gap
    }
  }

  row_of("Counted less books", class => difference(season.ledger, season.count, class))
}

pub fn spreadsheet(farm: Farm, season: Season) -> Text {
  var writer = csv.Writer.for_people(',')
  writer.write_row(
    ["{farm.name} {season.calendar.title()}"] + Class.all.map(class => "{class.title}") + ["Herd"]
  )
  totals = [closing_row(season), away_row(season), counted_row(season), difference_row(season)]
  for row in lines_in_use(season).map(line => line_row(season, line)) + totals {
    figures = (row.figures + [row.total()]).map(head => head.map(it => "{it}") else "")
    writer.write_row([row.title] + figures)
  }

  stale = farm.out_of_step().filter(it => it.calendar.year <= season.calendar.year)
  if not stale.is_empty() {
    titles = stale.map(it => it.calendar.title()).join(" and ")
    writer.write_cell(
      "Warning: the opening stock for {titles} is out of step with the season before. "
        + "Carry forward again before relying on these figures."
    )

    // It's as wide as the other rows, since some programs read no file that's ragged.
    for _ in 0..Class.all.size + 1 { writer.write_cell("") }
    writer.end_row()
  }

  // Without this mark, Excel garbles the macrons in a name.
  "\u{feff}{writer.take_text()}"
}
