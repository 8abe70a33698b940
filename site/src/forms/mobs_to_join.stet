// Lets her pick the card that a group's animals join.
import ../books
import ../rules/counts { Card }
import ../rules/herd { Group }
import ../rules/moves { Move }
import ../rules/words { standing_tag }

// A join that's in the books can still be changed, even if its card was emptied again that day.
pub fn mobs_for(group: Group, day: Int, original: Move?) -> List<Card> {
  var mobs = books.ledger.cards_to_join(group, day)
  if original is some(move)
      and move.change is :join(_, _)
      and move.day == day
      and move.destination() is some(joined)
      and not mobs.any(card => card.group == joined) {
    mobs.push(Card { group: joined, head: 0 })
  }

  mobs
}

pub view MobsToJoin(group: Group, day: Int, cards: List<Card>, edit joined: Group?) {
  if cards.is_empty() {
    <p role="status">
      "There's no card to join. No other of this class, sex and place has animals on {books.calendar.label(day)}."
    </p>
    return
  }

  <fieldset class="choices mobs">
    <legend>"Which mob did they join?"</legend>
    for card in cards key card.group {
      <label>
        <input
          type="radio"
          name="joined"
          checked={card.group == @joined}
          on.change={@joined = card.group}
        />
        <span>
          "{card.group.name} "<b>"{card.head}"</b>
          if standing_tag(card.group.standing) is some(text) {
            " "<small class="muted">{text}</small>
          }
        </span>
      </label>
    }
  </fieldset>
}
