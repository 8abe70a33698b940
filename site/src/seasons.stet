// Going from one season to another.
import icons { Icon }
import locale
import widgets/menus
import ./books
import ./rules/carry_forward { Mismatch, opening_after }
import ./rules/farm { OutOfStep }

pub view SeasonMenu() {
  <menus.Menu>
    view label() {
      "Season {books.calendar.title()}"<Icon name={icons.chevron_down}/>
    }
    for season in books.farm.seasons key season.calendar.year {
      <menus.RadioItem
        checked={season.calendar == books.calendar}
        on.click={books.show_season(season.calendar)}
      >
        {season.calendar.title()}
      </menus.RadioItem>
    }
    if books.farm.latest().calendar.next() is some(next) {
      <menus.MenuItem on.click={books.open_next_season()}>
        "Carry the herd into {next.title()}"
      </menus.MenuItem>
    }
  </menus.Menu>
}

// These show in every season, since each one's figures rest on all those before it.
pub view OutOfStepNotices() {
  for season in books.farm.out_of_step() key season.calendar.year {
    <OutOfStepNotice season={season}/>
  }
}

view OutOfStepNotice(season: OutOfStep) {
  is_shown = season.calendar == books.calendar
  title = if is_shown { "This season" } else { season.calendar.title() }

  <div class="notice warns" role="status">
    <p>
      "{title}'s {what_differs(season.mismatch)} isn't what {season.earlier.calendar.title()} closed with."
    </p>
    if is_shown {
      <button
        class="small"
        on.click={books.save(
          :reopen(opening_after(season.earlier.ledger)),
          "Replaced the opening stock.",
          only_if_unchanged: true,
        )}
      >
        "Carry forward again"
      </button>
    } else {
      <button class="small" on.click={books.show_season(season.calendar)}>"Show {title}"</button>
    }
  </div>
}

fn what_differs(mismatch: Mismatch) -> Text {
  match mismatch {
    :counts(classes) => "opening count of {locale.list(classes.map(class => "{class.noun}"))}"
    :groups(groups) =>
      "opening stock of {locale.list(Set.of(groups.map(group => "{group.name}")).keys())}"
  }
}
