// All that's saved about a farm.
import json { Json }
import ./calendar { Calendar }
import ./carry_forward { Mismatch, is_carried_from, is_in_step, mismatch_between, opening_after }
import ./edits { Edit, moves_after, older_find_added_by }
import ./herd { Class, Group }
import ./ledger { Ledger, Refusal }
import ./season { Season, is_edited }
import ./true_herd { added_shortfall, adds_no_shortfall, drift_begins }

pub data Farm { name: Text, seasons: List<Season>, is_sample: Bool = false }
  where seasons.size > 0 and every at in 1..seasons.size {
    seasons[at].calendar.year == seasons[at - 1].calendar.year + 1
  }

pub Farm is Json { is_saved = true }

// `calendar` is the season that refuses an edit, which may be later than the one that's edited.
pub data Objection { calendar: Calendar, refusal: Refusal }

// Whether the season's own entries would have their animals, if it opened with that closing herd.
spec fn can_follow(earlier: Ledger, season: Season) -> Bool {
  any reopened: Ledger {
    moves_after(season.ledger.moves, :reopen(opening_after(earlier))) == reopened.moves
  }
}

// Why the later seasons can't let a ledger change from `before` to `after`. A season that's already
// short of animals doesn't object, since it may take several edits to put that right.
fn objection_from(later: [Season], before: Ledger, after: Ledger) -> Objection? {
  claim if later.is_empty() or before == after { result is none }
  claim if result is none and later.first() is some(next) and can_follow(before, next) {
    can_follow(after, next)
  }

  if before == after { return none }
  next = later.first() else return none
  var as_it_is = next, as_it_would_be = next
  as_it_is.apply(:reopen(opening_after(before))) catch _ { return none }
  as_it_would_be.apply(:reopen(opening_after(after))) catch refusal {
    return Objection { calendar: next.calendar, refusal }
  }

  objection_from(later[1..], as_it_is.ledger, as_it_would_be.ledger)
}

pub fn Farm.ledgers(self) -> List<Ledger> { @seasons.map(season => season.ledger) }

// Why these can't take the place of the seasons' ledgers, going by the herd that each would open
// with if they were all carried forward again.
pub fn Farm.objection_to(self, ledgers: [Ledger]) -> Objection? {
  require ledgers.size == @seasons.size

  claim if result is none { adds_no_shortfall(@ledgers(), ledgers) }

  short = try added_shortfall(@ledgers(), ledgers)
  Objection { calendar: @seasons[short.at].calendar, refusal: :short(short.move, short.by) }
}

pub fn Farm.apply(edit self, calendar: Calendar, change: Edit) {
  claim adds_no_shortfall((old self).ledgers(), @ledgers())
  claim succeeds == any at, season in old @seasons {
    season.calendar == calendar and older_find_added_by(change) is none and any edited: Ledger {
      moves_after(season.ledger.moves, change) == edited.moves
        and objection_from((old @seasons)[at + 1..], season.ledger, edited) is none
        and (old self).objection_to((old self).ledgers().with_item_at(at, edited)) is none
    }
  }

  claim if fails { identical(self, old self) }
  claim @name == old @name, @is_sample == old @is_sample, @seasons.size == old @seasons.size

  // The edit goes in the season that's named, and no other is touched.
  claim every at, season in old @seasons {
    if succeeds and season.calendar == calendar {
      is_edited(season, change, @seasons[at])
    } else {
      identical(season, @seasons[at])
    }
  }

  at = @seasons.find_where(season => season.calendar == calendar)
    else fail Objection { calendar, refusal: :gone }
  var edited = copy @seasons[at]
  edited.apply(change) catch refusal { fail Objection { calendar, refusal } }
  prove is_edited(@seasons[at], change, edited)
  prove every other, season in @seasons { season.calendar != calendar or other == at }
  if objection_from(@seasons[at + 1..], @seasons[at].ledger, edited.ledger) is some(objection) {
    fail objection
  }

  var ledgers = @ledgers()
  ledgers[at] = edited.ledger
  if @objection_to(ledgers) is some(objection) { fail objection }
  @seasons[at] = edited
}

pub fn Farm.latest(self) -> read Season { @seasons[@seasons.size - 1] }

pub fn Farm.add_season(edit self) {
  spec earlier = old @seasons
  spec last = earlier[earlier.size - 1]
  claim @name == old @name, @is_sample == old @is_sample
  claim @seasons.size == earlier.size + if last.calendar.year < 9998 { 1 } else { 0 }
  claim identical(@seasons[..earlier.size], earlier)
  claim every added in @seasons[earlier.size..] {
    is_carried_from(last.ledger.moves, added.ledger.moves)
      and every class: Class { added.count.total(class) is none }
  }

  calendar = @latest().calendar.next() else return
  ledger = Ledger.of(opening_after(@latest().ledger)) catch _ {
    panic("opening stock alone breaks no rule")
  }

  @seasons.push(Season { calendar, ledger })
}

// A season that doesn't open with the herd that `earlier` closed with.
pub data OutOfStep { earlier: Season, calendar: Calendar, mismatch: Mismatch }

pub fn Farm.out_of_step(self) -> List<OutOfStep> {
  claim every at in 1..@seasons.size {
    is_in_step(@seasons[at - 1].ledger, @seasons[at].ledger)
      != any it in result { it.calendar == @seasons[at].calendar }
  }

  var found = List<OutOfStep>()
  for at in 1..@seasons.size {
    invariant every it in found { it.calendar.year <= @seasons[at - 1].calendar.year }
    invariant every done in 1..at {
      @seasons[done].calendar.year <= @seasons[at - 1].calendar.year
        and is_in_step(@seasons[done - 1].ledger, @seasons[done].ledger)
          != any it in found { it.calendar == @seasons[done].calendar }
    }

    (earlier, later) = (@seasons[at - 1], @seasons[at])
    mismatch = mismatch_between(earlier.ledger, later.ledger) else continue
    found.push(OutOfStep { earlier, calendar: later.calendar, mismatch })
  }

  found
}

// The season to carry forward again, if the one that's named opens with the wrong number of the
// group's animals.
pub fn Farm.season_to_carry(self, calendar: Calendar, group: Group) -> Calendar? {
  at = try @seasons.find_where(season => season.calendar == calendar)
  @seasons[try drift_begins(@ledgers()[..at + 1], group)].calendar
}
