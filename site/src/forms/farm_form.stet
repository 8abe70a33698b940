// Starts an empty set of books.
import locale
import unicode
import ../books
import ../rules/calendar { Calendar, Year }
import ../rules/farm { Farm }
import ../rules/season { Season }
import ./parts { FormDialog }

fn this_season() -> Year? { Calendar.around(try locale.local_date(Clock.now()))?.year }

pub view FarmForm(on.close) {
  var name = ""
  var year = this_season()

  fn start() {
    season = Season { calendar: Calendar { year: @year else return } }
    empty = Farm { name: unicode.trim(@name), seasons: [season] }
    if books.replace_farm(empty, "Started new books.") { on.close() }
  }

  <FormDialog
    title="Start new books"
    detail="They're kept in this browser, and sent nowhere."
    accept="Start"
    objection={none}
    is_complete={not unicode.trim(@name).is_empty() and @year is not none}
    on.accept={start()}
    on.close={on.close()}
  >
    <div class="pair">
      <label>"Farm's name" <input autofocus value={edit @name}/></label>
      <label>"Opening on 1 June of" <input inputmode="numeric" value={edit @year}/></label>
    </div>
    if books.has_her_work {
      <p class="alert warning">
        "These replace the books of {books.farm.name}. To keep those, save a backup first."
      </p>
    }
  </FormDialog>
}
