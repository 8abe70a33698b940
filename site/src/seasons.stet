// Going from one season to another.
import icons { Icon }
import locale
import widgets/menus
import ./books
import ./rules/carry_forward { classes_out_of_step, opening_after }

pub view SeasonMenu() {
  <menus.Menu>
    view label() {
      "Season {books.calendar.title()}"<Icon name={icons.chevron_down}/>
    }
    for season in books.farm.seasons key season.calendar.year {
      <menus.RadioItem
        checked={season.calendar == books.calendar}
        on.click={books.show_season(season.calendar)}
      >
        {season.calendar.title()}
      </menus.RadioItem>
    }
    if books.farm.latest().calendar.next() is some(next) {
      <menus.MenuItem on.click={books.open_next_season()}>
        "Carry the herd into {next.title()}"
      </menus.MenuItem>
    }
  </menus.Menu>
}

pub view OutOfStepNotice() {
  earlier = books.farm.seasons.first_where(it => it.calendar.next() == books.calendar) else return
  classes = classes_out_of_step(earlier.ledger, books.ledger).map(class => "{class.noun}")

  if classes.is_empty() { return }
  <div class="notice warns" role="status">
    <p>
      "This season's opening count of {locale.list(classes)} isn't what {earlier.calendar.title()} closed with."
    </p>
    <button
      class="small"
      on.click={books.apply(:reopen(opening_after(earlier.ledger)), "Replaced the opening stock.")}
    >
      "Carry forward again"
    </button>
  </div>
}
