// All that's saved about a farm.
import json { Json }
import ./across_seasons { Objection, carry_objection, true_herd_objection }
import ./calendar { Calendar }
import ./carry_forward { Mismatch, is_carried_from, is_in_step, mismatch_between, opening_after }
import ./edits { Edit, moves_after, older_find_added_by }
import ./herd { Class, Group }
import ./ledger { Ledger }
import ./season { Season, is_edited }
import ./true_herd { adds_no_shortfall, drift_begins }

pub data Farm { name: Text, seasons: List<Season>, is_sample: Bool = false }
  where seasons.size > 0 and every at in 1..seasons.size {
    seasons[at].calendar.year == seasons[at - 1].calendar.year + 1
  }

pub Farm is Json { is_saved = true }

pub fn Farm.ledgers(self) -> List<Ledger> { @seasons.map(season => season.ledger) }

// The edit has to pass its own season, and then both of the checks in across_seasons.stet.
pub fn Farm.apply(edit self, calendar: Calendar, change: Edit) {
  claim adds_no_shortfall((old self).ledgers(), @ledgers())
  claim succeeds == any at, season in old @seasons {
    season.calendar == calendar and older_find_added_by(change) is none and any edited: Ledger {
      moves_after(season.ledger.moves, change) == edited.moves
        and carry_objection((old @seasons)[at + 1..], season.ledger, edited) is none
        and true_herd_objection(old @seasons, (old self).ledgers().with_item_at(at, edited)) is none
    }
  }

  claim if fails { identical(self, old self) }
  claim @name == old @name, @is_sample == old @is_sample, @seasons.size == old @seasons.size

  // The edit goes in the season that's named, and no other is touched.
  claim every at, season in old @seasons {
    if succeeds and season.calendar == calendar {
      is_edited(season, change, @seasons[at])
    } else {
      identical(season, @seasons[at])
    }
  }

  at = @seasons.find_where(season => season.calendar == calendar)
    else fail Objection { calendar, refusal: :gone }
  var edited = copy @seasons[at]
  edited.apply(change) catch refusal { fail Objection { calendar, refusal } }
  prove is_edited(@seasons[at], change, edited)
  prove every other, season in @seasons { season.calendar != calendar or other == at }
  if carry_objection(@seasons[at + 1..], @seasons[at].ledger, edited.ledger) is some(objection) {
    fail objection
  }

  var ledgers = @ledgers()
  ledgers[at] = edited.ledger
  if true_herd_objection(@seasons, ledgers) is some(objection) { fail objection }
  @seasons[at] = edited
}

pub fn Farm.latest(self) -> read Season { @seasons[@seasons.size - 1] }

pub fn Farm.add_season(edit self) {
  spec earlier = old @seasons
  spec last = earlier[earlier.size - 1]
  claim @name == old @name, @is_sample == old @is_sample
  claim @seasons.size == earlier.size + if last.calendar.year < 9998 { 1 } else { 0 }
  claim identical(@seasons[..earlier.size], earlier)
  claim every added in @seasons[earlier.size..] {
    is_carried_from(last.ledger.moves, added.ledger.moves)
      and every class: Class { added.count.total(class) is none }
  }

  calendar = @latest().calendar.next() else return
  ledger = Ledger.of(opening_after(@latest().ledger)) catch _ {
    panic("opening stock alone breaks no rule")
  }

  @seasons.push(Season { calendar, ledger })
}

// A season that doesn't open with the herd that `earlier` closed with.
pub data OutOfStep { earlier: Season, calendar: Calendar, mismatch: Mismatch }

pub fn Farm.out_of_step(self) -> List<OutOfStep> {
  claim every at in 1..@seasons.size {
    is_in_step(@seasons[at - 1].ledger, @seasons[at].ledger)
      != any it in result { it.calendar == @seasons[at].calendar }
  }

  var found = List<OutOfStep>()
  for at in 1..@seasons.size {
    invariant every it in found { it.calendar.year <= @seasons[at - 1].calendar.year }
    invariant every done in 1..at {
      @seasons[done].calendar.year <= @seasons[at - 1].calendar.year
        and is_in_step(@seasons[done - 1].ledger, @seasons[done].ledger)
          != any it in found { it.calendar == @seasons[done].calendar }
    }

    (earlier, later) = (@seasons[at - 1], @seasons[at])
    mismatch = mismatch_between(earlier.ledger, later.ledger) else continue
    found.push(OutOfStep { earlier, calendar: later.calendar, mismatch })
  }

  found
}

// The season to carry forward again, if the one that's named opens with the wrong number of the
// group's animals.
pub fn Farm.season_to_carry(self, calendar: Calendar, group: Group) -> Calendar? {
  at = try @seasons.find_where(season => season.calendar == calendar)
  @seasons[try drift_begins(@ledgers()[..at + 1], group)].calendar
}
