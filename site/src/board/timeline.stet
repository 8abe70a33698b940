// Chooses the board's date, on a chart of the herd through the season.
import icons { Icon }
import time { Date }
import zone
import ../books
import ../rules/herd { Class }
import ../rules/history { Step, steps_of }

live steps = steps_of(books.ledger)

pub view Timeline() {
  <section class="timeline" aria-label="Season">
    <div class="today">
      <DatePicker/>
      <Totals/>
    </div>
    <Chart/>
  </section>
}

view DatePicker() {
  // The field has a var of its own, since a date that's half typed is often outside the season.
  var typed: Date? = books.calendar.date(books.day)
  live earlier = @steps.last_where(step => step.day < books.day)?.day
  live later = @steps.first_where(step => step.day > books.day)?.day

  fn show_board_date() { @typed = books.calendar.date(books.day) }

  task follow_board {
    restart on books.day, books.calendar

    show_board_date()
  }

  <div class="date-picker">
    <button
      class="icon ghost"
      aria-label="Previous entry"
      disabled={@earlier is none}
      on.click={books.show_day(@earlier else return)}
    >
      <Icon name={icons.chevron_left}/>
    </button>
    <input
      type="date"
      aria-label="Board date"
      value={edit @typed}
      on.input={books.show_day(books.calendar.day_of(@typed else return) else return)}
      on.blur={show_board_date()}
    />
    <button
      class="icon ghost"
      aria-label="Next entry"
      disabled={@later is none}
      on.click={books.show_day(@later else return)}
    >
      <Icon name={icons.chevron_right}/>
    </button>
  </div>
  if @typed is some(date) and books.calendar.day_of(date) is none {
    <p class="danger" role="alert">"That date is outside {books.calendar.title()}."</p>
  }
}

view Totals() {
  live owned = books.cards.sum(card => card.head)
  live away = books.cards.filter(card => card.group.place == :away).sum(card => card.head)

  <p class="owned"><b>"{@owned}"</b>" head owned, {@away} of them away"</p>
}

view Chart() {
  live last_day = books.calendar.last_day()
  live peak = max(1, @steps.map(step => step.counts.sum()).max() else 0)
  live month_starts =
    books.calendar.opens().through(books.calendar.closes()).filter(date => date.day == 1)

  <div class="chart">
    <svg viewBox="0 {-@peak} {@last_day + 1} {@peak}" preserveAspectRatio="none" aria-hidden="true">
      for class in Class.all {
        <path class="of-{class.name}" d={outline(@steps, class, @last_day + 1)}/>
      }
    </svg>
    <input
      type="range"
      aria-label="Day of the season"
      aria-valuetext={books.calendar.label(books.day)}
      min="0"
      max={@last_day}
      value={books.day}
      on.input={books.show_day(value)}
    />
    <div class="months" aria-hidden="true">
      for date in @month_starts key date.month {
        <span style.left="{F64(time.days_between(books.calendar.opens(), date)) * 100.0 / F64(@last_day + 1)}%">
          {zone.format("%b", date.start_of_day())}
        </span>
      }
    </div>
  </div>
}

// A class's shape is as tall as that class and all those after it, which are then drawn over it.
fn outline(steps: [Step], class: Class, width: Int) -> Text {
  edges = steps.map(step => "H{step.day}V{-step.counts[Int(class)..].sum()}")
  "M0 0{edges.join("")}H{width}V0Z"
}
