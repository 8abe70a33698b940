// The farm's books as they're saved in this browser, and the season and day that the page is
// showing.
import storage
import extra/undo
import widgets/toasts
import ./rules/across_seasons { Objection }
import ./rules/calendar { Calendar }
import ./rules/edits { Edit }
import ./rules/farm { Farm }
import ./rules/held_back { held_back_in }
import ./rules/herd { Class, Place }
import ./rules/moves { Day, Move, closing_day }
import ./rules/offer { Offer }
import ./rules/paddock { Counted }
import ./rules/refusals { Refused, reason_for, refusal_of }
import ./rules/sample { sample_farm }
import ./rules/words { deletion_summary }

// The books, with their edition and the words for the change that made them so.
data Version { farm: Farm, edition: Int, summary: Text }

var history = undo.History<Version>.new(max_steps: 100)
var latest_summary = ""
var chosen_season: Calendar? = none
var chosen_day: Day = closing_day
var drawn_heading: (Text, Calendar)? = none

// This changes whenever this tab puts other books in place of its own, even under the same name.
pub var edition = 0

// After another tab has saved, Undo would erase its work. That news can come late, so each change
// here begins by reading the slot again.
live saved = storage.slot("farm", sample_farm(), area: :unsent, on.outside_change: hear_other_tab())

pub live farm = @saved.value
pub live season = @farm.seasons.first_where(it => it.calendar == @chosen_season) else @farm.latest()
pub live calendar = @season.calendar

// Which books are on the screen. Work that's begun under one heading is never saved under another.
pub live heading = (@farm.name, @calendar)

pub live ledger = @season.ledger
pub live day: Day = min(@chosen_day, @calendar.last_day())
pub live cards = @ledger.cards(@day)
pub live held_back = held_back_in(@ledger.moves)
pub live has_her_work = @farm != sample_farm()
pub live is_unreadable = @saved.is_unreadable
pub live can_undo = @history.can_undo()
pub live can_redo = @history.can_redo()

// The page opens on the latest season, and then stays there even if another tab opens a later one.
task keep_place {
  restart on @heading

  @chosen_season = @calendar
  @drawn_heading = @heading
}

fn hear_other_tab() {
  @history.clear()
  if @drawn_heading is some(drawn) and drawn != @heading {
    toasts.show(
      "Another tab has replaced the books that you were working on.",
      kind: :warning,
      duration: 10s,
    )
  }
}

pub fn show_day(wanted: Day) { @chosen_day = wanted }

pub fn show_season(wanted: Calendar) {
  @chosen_season = wanted
  @chosen_day = closing_day
}

pub fn open_next_season() {
  closing = copy @farm.latest().calendar
  if not catch_up() { return }
  before = copy @farm

  // Another tab may just have opened it.
  @saved.change(it => if it.latest().calendar == closing { it.add_season() })
  @chosen_season = @farm.latest().calendar
  @chosen_day = 0
  summary = "Opened {@calendar.title()} with the closing herd."
  remember(before, summary)
  announce(summary)
}

// Returns false, and replaces nothing, if the warning on the screen wasn't about the saved books.
pub fn replace_farm(other: Farm, summary: Str) -> Bool {
  was_warned = @has_her_work
  if not catch_up() { return false }
  if @has_her_work and not was_warned {
    say_books_have_changed()
    return false
  }

  before = copy @farm
  @saved.set(other)
  @chosen_season = @farm.latest().calendar
  @chosen_day = if @ledger.moves.is_empty() { 0 } else { closing_day }
  remember(before, summary)
  @edition += 1
  announce(summary)
  true
}

// Why the edit would be refused, so that a form can say so before it's sent.
pub fn why_refused(change: Edit) -> Refused? { refusal_of(@farm, @season, change) }

// Saves the edit and says so, or else says why not. It returns whether it saved. An edit that the
// page has worked out for her is only right for the books as they were on the screen, so it needs
// `only_if_unchanged`.
pub fn save(change: Edit, summary: Str, only_if_unchanged: Bool = false) -> ignorable Bool {
  seen: Farm? = if only_if_unchanged { copy @farm } else { none }
  if not catch_up() { return false }
  if only_if_unchanged and seen != @farm {
    say_books_have_changed()
    return false
  }

  write(change, summary) catch objection {
    say_objection(change, objection)
    return false
  }

  announce(summary)
  true
}

// As `save`, for an edit along with the changes that were listed for it.
pub fn take_offer(offer: Offer, edit_summary: Str) -> Bool {
  if not catch_up() { return false }
  before = copy @farm
  @saved.change(it => offer.record_in(edit it)) catch _ {
    say_books_have_changed()
    return false
  }

  changed = offer.change_count().with_noun("later entry", "later entries")
  summary = "{edit_summary} Adjusted {changed}."
  remember(before, summary)
  announce(summary)
  true
}

// With `has_offer`, nothing has been done or said, and it's for the caller to show the offer.
pub type Deletion = deleted | refused | has_offer

// Deletes the entry at one press, with no form to say beforehand whether it can go.
pub fn delete(move: Move) -> Deletion {
  if not catch_up() { return :refused }
  (change, summary) = (Edit.delete(move), deletion_summary(move))
  write(change, summary) catch objection {
    // Only an arrival can get the offer.
    found = if move.change is :arrive(_) { why_refused(change) } else { none }
    if found?.offer is not none { return :has_offer }
    match found {
      some(refused) => say_refused(refused.reason)
      none => say_objection(change, objection)
    }

    return :refused
  }

  announce(summary)
  :deleted
}

// This says nothing, since the field already shows the figure.
pub fn enter_count(class: Class, place: Place, head: Counted?) {
  if not catch_up() { return }
  var count = @season.count
  count.set(class, place, head)
  change = Edit.recount(count)
  write(change, "Changed the count of {class.noun}.") catch objection {
    say_objection(change, objection)
  }
}

fn say_objection(change: Edit, objection: Objection) {
  say_refused(reason_for(@farm, @calendar, change, objection))
}

fn say_books_have_changed() {
  say_refused("Another tab has just changed the books, so this wasn't done. Have another look.")
}

fn say_refused(reason: Str) { toasts.show(reason, kind: :error, duration: 10s) }

// Reads the slot again, and returns whether the books that were on the screen are still there.
fn catch_up() -> Bool {
  shown = copy @heading
  @saved.read_again()
  @heading == shown
}

// Makes the edit in the season that's showing, as one step for Undo, or fails with the objection.
fn write(change: Edit, summary: Str) {
  shown = copy @calendar
  before = copy @farm
  @saved.change(it => it.apply(shown, change))
  remember(before, summary)
}

// If the browser wouldn't save the change, the slot shows a notice of its own.
fn announce(summary: Str) {
  if not @saved.has_failed { toasts.show(summary, kind: :success) }
}

fn remember(before: Farm, summary: Str) {
  if before == @farm { return }
  @history.record(Version { farm: before, edition: @edition, summary: @latest_summary })
  @latest_summary = summary
}

pub fn undo_change() {
  @saved.read_again()
  var version = Version { farm: @farm, edition: @edition, summary: @latest_summary }
  if not @history.undo(edit version) { return }
  toasts.show("Undone. {@latest_summary}")
  restore(version)
}

pub fn redo_change() {
  @saved.read_again()
  var version = Version { farm: @farm, edition: @edition, summary: @latest_summary }
  if not @history.redo(edit version) { return }
  toasts.show("Redone. {version.summary}")
  restore(version)
}

fn restore(version: Version) {
  @saved.set(version.farm)
  @edition = version.edition
  @latest_summary = version.summary
}
