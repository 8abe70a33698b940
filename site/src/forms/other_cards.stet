// Says where a group's animals were, on a day when the card that she opened had none.
import ../books
import ../rules/herd { Group }
import ../rules/words { singular, standing_tag }

pub view OtherCards(group: Group, day: Int, on.choose: Group) {
  live cards = books.ledger.namesakes(group, day)

  <div class="other-cards">
    <p role="status">
      "This card has no animals on {books.calendar.label(day)}"
      if @cards.is_empty() {
        ", and nor has any other of that name and sex."
      } else {
        ". Choose one that has:"
      }
    </p>
    for card in @cards key card.group {
      Group { class, place, standing, .. } = card.group
      <button type="button" on.click={on.choose(card.group)}>
        "{card.head.with_noun(singular(class), class.noun)}, {place.title.lower_ascii()}"
        if standing_tag(standing) is some(text) { " "<small class="muted">{text}</small> }
      </button>
    }
  </div>
}
