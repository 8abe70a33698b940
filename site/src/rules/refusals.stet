// How a refusal is put to the bookkeeper: what's wrong, and what she can do about it.
import ./across_seasons { Objection }
import ./calendar { Calendar }
import ./edits { Edit }
import ./farm { Farm }
import ./herd { Group, class_above }
import ./ledger { Refusal }
import ./moves { Change, Move }
import ./offer { Offer, offer_for }
import ./season { Season }
import ./words { outcome }

// `offer` would make the edit fit, by adjusting later entries.
pub data Refused { reason: Text, offer: Offer? = none }

// Why the farm would refuse the edit to that season, or none if it fits. She's only sent to the
// journal if there's no offer.
pub fn refusal_of(farm: Farm, season: Season, change: Edit) -> Refused? {
  found = offer_for(farm, season.calendar, change) catch objection {
    reason = reason_for(farm, season.calendar, change, objection)
    return Refused { reason: reason + journal_advice(season, objection) }
  }

  offer = try found
  Refused { reason: reason_for(farm, season.calendar, change, offer.objection), offer }
}

// `edited` is the season that she's in, which may be earlier than the one that objects.
pub fn reason_for(farm: Farm, edited: Calendar, change: Edit, objection: Objection) -> Text {
  explain(objection.refusal, objection.calendar)
    + carry_advice(farm, edited, change, objection.refusal)
}

fn carry_advice(farm: Farm, edited: Calendar, change: Edit, refusal: Refusal) -> Text {
  :short(move, _) = refusal else return ""
  stale = farm.season_to_carry(edited, move.group) else return ""

  // It's no use advising the very thing that has been refused.
  if change is :reopen(_) and stale == edited { return "" }
  " The opening stock for {stale.title()} is out of step, so carry forward again in that season."
}

fn journal_advice(edited: Season, objection: Objection) -> Text {
  if objection.calendar != edited.calendar {
    " If that entry is wrong, change it in the journal for {objection.calendar.title()} first."
  } else if objection.refusal is :short(move, _) and edited.ledger.moves.has(move) {
    " If that entry is wrong, change it in the journal first."
  } else {
    ""
  }
}

fn explain(refusal: Refusal, calendar: Calendar) -> Text {
  match refusal {
    :short(move, by) => "That would leave {move.group.name} {by} head short on "
      + "{calendar.label(move.day)}, with {move.head} {outcome(move.change)} that day."
    :not_allowed(move) => why_not(move.group, move.change)
    :settled(move) => why_settled(move, calendar)
    :gone => "That entry is no longer in the books."
  }
}

fn why_settled(move: Move, calendar: Calendar) -> Text {
  name = move.group.name
  if move.group.is_settled() and move.change is :join(other, _) {
    why = if move.group.standing == :found {
      "were found this season, so they don't move up until the next"
    } else {
      "have already moved up this season, and an animal only moves up once a year"
    }

    return "{name} can't join {other}, which can still move up. They {why}."
  }

  "After a join, {name} may include animals that have already moved up or were found this season. "
    + "So the books can't have {move.head} {outcome(move.change)} on {calendar.label(move.day)}."
}

// The reason for a change that isn't allowed.
pub fn why_not(group: Group, change: Change) -> Text {
  match change {
    :move_up(_) if group.standing == :moved_up =>
      "{group.name} have already moved up this season, and an animal only moves up once a year."
    :move_up(_) if group.standing == :found and class_above(group.class, group.sex) is not none =>
      "{group.name} were found this season, so they don't move up until the next."
    :move_up(_) => match group.next_class() {
      some(class) => "{group.name} can only move up to {class.noun}."
      none => "{group.name} are fully grown, so they don't move up."
    }
    :move_back(class) => "{group.name} can't be {class.noun}."
    :split(_) => "Give the animals that are split off a different name."
    else => "That can't be recorded for {group.name}."
  }
}
