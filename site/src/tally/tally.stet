// The year-end screen.
import ../books
import ../rules/paddock { verdict }
import ./findings { Findings }
import ./statement_table { StatementTable }

pub view Tally() {
  <div class="tally">
    <section class="leaf">
      <header>
        <hgroup>
          <h2>"Opening to closing"</h2>
          <p>"{books.calendar.label(0)} to {books.calendar.label(books.calendar.last_day())}"</p>
        </hgroup>
      </header>
      <div class="scrolls"><StatementTable/></div>
    </section>
    <Findings key={books.calendar.year}/>
  </div>
}

pub view VerdictBadge() {
  match verdict(books.ledger, books.season.count) {
    :agrees => <span class="badge success">"Agrees"</span>
    :differs(classes) => <span class="badge warning">
      {classes.with_noun("class differs", "classes differ")}
    </span>
    :uncounted(classes) => <span class="badge">"{classes} to count"</span>
  }
}
