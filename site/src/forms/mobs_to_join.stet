// Lets her pick the card that a group's animals join.
import ../books
import ../rules/counts { Card }
import ../rules/herd { Group }
import ./other_cards { tag }

pub view MobsToJoin(group: Group, day: Int, cards: List<Card>, edit joined: Group?) {
  if cards.is_empty() {
    <p role="status">
      "There's no card to join. No other of this class, sex and place has animals on {books.calendar.label(day)}."
    </p>
    return
  }

  <fieldset class="choices mobs">
    <legend>"Which mob did they join?"</legend>
    for card in cards key card.group {
      <label>
        <input
          type="radio"
          name="joined"
          checked={card.group == @joined}
          on.change={@joined = card.group}
        />
        <span>
          "{card.group.name} "<b>"{card.head}"</b>
          if tag(card.group.standing) is some(text) { " "<small class="muted">{text}</small> }
        </span>
      </label>
    }
  </fieldset>
  if cards.first_where(card => card.group == @joined) is some(card)
      and caution(group, card.group) is some(text) {
    <p class="muted">{text}</p>
  }
}

// Joined animals move up, or don't, with their new card. This says so if it's a change for them.
fn caution(group: Group, other: Group) -> Text? {
  if group.next_class() is none { return none }
  if other.next_class() is none {
    "As part of {other.name}, they won't be able to move up this season."
  } else if group.is_due() == other.is_due() {
    none
  } else if other.is_due() {
    "As part of {other.name}, they'll be due to move up this season."
  } else {
    "As part of {other.name}, they'll be left out of “Yearly move up”."
  }
}
