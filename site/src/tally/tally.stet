// The year-end screen.
import browser
import icons { Icon }
import ../books
import ../rules/paddock { verdict }
import ../rules/report { spreadsheet }
import ./findings { Findings }
import ./statement_table { StatementTable }

pub view Tally() {
  <div class="tally">
    <section class="leaf">
      <header>
        <hgroup>
          <h2>"Opening to closing"</h2>
          <p>"{books.calendar.label(0)} to {books.calendar.label(books.calendar.last_day())}"</p>
        </hgroup>
        <button class="ghost" on.click={download_spreadsheet()}>
          <Icon name={icons.download}/>"Download CSV"
        </button>
        <button class="ghost" on.click={Window.print()}><Icon name={icons.printer}/>"Print"</button>
      </header>
      <div class="scrolls"><StatementTable/></div>
    </section>
    <Findings key={books.calendar.year}/>
  </div>
}

fn download_spreadsheet() {
  name = "{books.farm.name} tally {books.calendar.closes()}.csv"
  Files.download(File([spreadsheet(books.farm, books.season)], name))
}

pub view VerdictBadge() {
  match verdict(books.ledger, books.season.count) {
    :agrees => <span class="badge success">"Agrees"</span>
    :differs(classes) => <span class="badge warning">
      {classes.with_noun("class differs", "classes differ")}
    </span>
    :uncounted(classes) => <span class="badge">"{classes} to count"</span>
  }
}
