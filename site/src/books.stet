// The farm's books as they're saved in this browser, and the day that the page is showing.
import storage
import ./rules/moves { Day, closing_day }
import ./rules/sample { sample_farm }

live saved = storage.slot("farm", sample_farm(), area: :unsent)
var chosen_day: Day = closing_day

pub live farm = @saved.value
pub live season = @farm.seasons[@farm.seasons.size - 1]
pub live calendar = @season.calendar
pub live ledger = @season.ledger
pub live day: Day = min(@chosen_day, @calendar.last_day())
pub live cards = @ledger.cards(@day)

pub fn show_day(wanted: Day) { @chosen_day = wanted }
