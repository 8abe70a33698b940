// The farm's books as they're saved in this browser, and the season and day that the page is
// showing.
import storage
import extra/undo
import widgets/toasts
import ./rules/across_seasons { Objection }
import ./rules/calendar { Calendar }
import ./rules/edits { Edit }
import ./rules/farm { Farm }
import ./rules/held_back { held_back_in }
import ./rules/herd { Class, Place }
import ./rules/moves { Day, Move, closing_day }
import ./rules/offer { Offer, offer_for }
import ./rules/paddock { Counted }
import ./rules/sample { sample_farm }
import ./rules/words { deletion_summary, explain }

// The books, with their edition and the words for the change that made them so.
data Version { farm: Farm, edition: Int, summary: Text }

var history = undo.History<Version>.new(max_steps: 100)
var latest_summary = ""
var chosen_season: Calendar? = none
var chosen_day: Day = closing_day
var drawn_heading: (Text, Calendar)? = none

// This changes whenever this tab puts other books in place of its own, even under the same name.
pub var edition = 0

// After another tab has saved, Undo would erase its work. That news can come late, so each change
// here begins by reading the slot again.
live saved = storage.slot("farm", sample_farm(), area: :unsent, on.outside_change: hear_other_tab())

pub live farm = @saved.value
pub live season = @farm.seasons.first_where(it => it.calendar == @chosen_season) else @farm.latest()
pub live calendar = @season.calendar

// Which books are on the screen. Work that's begun under one heading is never saved under another.
pub live heading = (@farm.name, @calendar)

pub live ledger = @season.ledger
pub live day: Day = min(@chosen_day, @calendar.last_day())
pub live cards = @ledger.cards(@day)
pub live held_back = held_back_in(@ledger.moves)
pub live has_her_work = @farm != sample_farm()
pub live is_unreadable = @saved.is_unreadable
pub live can_undo = @history.can_undo()
pub live can_redo = @history.can_redo()

// The page opens on the latest season, and then stays there even if another tab opens a later one.
task keep_place {
  restart on @heading

  @chosen_season = @calendar
  @drawn_heading = @heading
}

fn hear_other_tab() {
  @history.clear()
  if @drawn_heading is some(drawn) and drawn != @heading {
    toasts.show(
      "Another tab has replaced the books that you were working on.",
      kind: :warning,
      duration: 10s,
    )
  }
}

pub fn show_day(wanted: Day) { @chosen_day = wanted }

pub fn show_season(wanted: Calendar) {
  @chosen_season = wanted
  @chosen_day = closing_day
}

pub fn open_next_season() {
  closing = copy @farm.latest().calendar
  if not catch_up() { return }
  before = copy @farm

  // Another tab may just have opened it.
  @saved.change(it => if it.latest().calendar == closing { it.add_season() })
  @chosen_season = @farm.latest().calendar
  @chosen_day = 0
  summary = "Opened {@calendar.title()} with the closing herd."
  remember(before, summary)
  announce(summary)
}

// Returns false, and replaces nothing, if the warning on the screen wasn't about the saved books.
pub fn replace_farm(other: Farm, summary: Str) -> Bool {
  was_warned = @has_her_work
  if not catch_up() { return false }
  if @has_her_work and not was_warned {
    say_books_have_changed()
    return false
  }

  before = copy @farm
  @saved.set(other)
  @chosen_season = @farm.latest().calendar
  @chosen_day = if @ledger.moves.is_empty() { 0 } else { closing_day }
  remember(before, summary)
  @edition += 1
  announce(summary)
  true
}

// `offer` would make the edit fit, by adjusting later entries.
pub data Refused { reason: Text, offer: Offer? = none }

// Why the edit would be refused, so that a form can say so before it's sent.
pub fn objection_to(change: Edit) -> Refused? {
  found = offer_for(@farm, @calendar, change) catch objection {
    return Refused { reason: reason_for(change, objection) + journal_advice(objection) }
  }

  offer = try found
  Refused { reason: reason_for(change, offer.objection), offer }
}

fn reason_for(change: Edit, objection: Objection) -> Text {
  reason = explain(objection.refusal, objection.calendar)
  :short(move, _) = objection.refusal else return reason
  stale = @farm.season_to_carry(@calendar, move.group) else return reason

  // That's just what she has tried.
  if change is :reopen(_) and stale == @calendar { return reason }
  "{reason} The opening stock for {stale.title()} is out of step, so carry forward again in that season."
}

fn journal_advice(objection: Objection) -> Text {
  if objection.calendar != @calendar {
    " If that entry is wrong, change it in the journal for {objection.calendar.title()} first."
  } else if objection.refusal is :short(move, _) and @ledger.moves.has(move) {
    " If that entry is wrong, change it in the journal first."
  } else {
    ""
  }
}

// Makes the edit and says so, or else says why not and returns false.
pub fn apply(change: Edit, summary: Str) -> ignorable Bool {
  is_saved = catch_up() and save(change, summary)
  if is_saved { announce(summary) }
  is_saved
}

// Deletes the entry, or else says why not. It returns true, and does neither, if there's an offer
// to show her instead.
pub fn delete_unless_offered(move: Move) -> Bool {
  if not catch_up() { return false }
  summary = deletion_summary(move)
  store(:delete(move), summary) catch objection {
    // Only an arrival can get the offer.
    refused = if move.change is :arrive(_) { objection_to(:delete(move)) } else { none }
    if refused?.offer is not none { return true }
    say_refused(refused?.reason else reason_for(:delete(move), objection))
    return false
  }

  announce(summary)
  false
}

// Makes an edit that the page has worked out for her, which is only right for the books as they
// were on the screen.
pub fn apply_offered(change: Edit, summary: Str) {
  seen = copy @farm
  if not catch_up() { return }
  if @farm == seen { apply(change, summary) } else { say_books_have_changed() }
}

// Records an edit along with the changes that were listed for it, or else says why not.
pub fn take_offer(offer: Offer, edit_summary: Str) -> Bool {
  if not catch_up() { return false }
  before = copy @farm
  @saved.change(it => offer.record_in(edit it)) catch _ {
    say_books_have_changed()
    return false
  }

  changed = offer.change_count().with_noun("later entry", "later entries")
  summary = "{edit_summary} Adjusted {changed}."
  remember(before, summary)
  announce(summary)
  true
}

fn say_books_have_changed() {
  say_refused("Another tab has just changed the books, so this wasn't done. Have another look.")
}

fn say_refused(reason: Str) { toasts.show(reason, kind: :error, duration: 10s) }

// This says nothing, since the field already shows the figure.
pub fn enter_count(class: Class, place: Place, head: Counted?) {
  if not catch_up() { return }
  var count = @season.count
  count.set(class, place, head)
  _ = save(:recount(count), "Changed the count of {class.noun}.")
}

// Reads the slot again, and returns whether the books that were on the screen are still there.
fn catch_up() -> Bool {
  shown = copy @heading
  @saved.read_again()
  @heading == shown
}

fn save(change: Edit, summary: Str) -> Bool {
  store(change, summary) catch objection {
    say_refused(reason_for(change, objection))
    return false
  }

  true
}

fn store(change: Edit, summary: Str) {
  shown = copy @calendar
  before = copy @farm
  @saved.change(it => it.apply(shown, change))
  remember(before, summary)
}

// If the browser wouldn't save the change, the slot shows a notice of its own.
fn announce(summary: Str) {
  if not @saved.has_failed { toasts.show(summary, kind: :success) }
}

fn remember(before: Farm, summary: Str) {
  if before == @farm { return }
  @history.record(Version { farm: before, edition: @edition, summary: @latest_summary })
  @latest_summary = summary
}

pub fn undo_change() {
  @saved.read_again()
  var version = Version { farm: @farm, edition: @edition, summary: @latest_summary }
  if not @history.undo(edit version) { return }
  toasts.show("Undone. {@latest_summary}")
  restore(version)
}

pub fn redo_change() {
  @saved.read_again()
  var version = Version { farm: @farm, edition: @edition, summary: @latest_summary }
  if not @history.redo(edit version) { return }
  toasts.show("Redone. {version.summary}")
  restore(version)
}

fn restore(version: Version) {
  @saved.set(version.farm)
  @edition = version.edition
  @latest_summary = version.summary
}
