// The herd on one day, with a column for each class and a card for each group.
import icons { Icon }
import ../books
import ../forms/forms
import ../rules/counts { Card, count_class }
import ../rules/herd { Class, Group, Place }
import ../rules/moves { Departure }
import ../rules/words { due_tag, males_tag, standing_tag }
import ./drag { DropHint }
import ./pictures { Animal, Dots }

pub view Board() {
  <div class="board" on.touchmove={if drag.held is not none { event.prevent_default() }}>
    for class in Class.all { <Column class={class}/> }
    <section class="gates" aria-label="Left the herd">
      <h2>"Left the herd"<small>"So far this season"</small></h2>
      <Gate departure={:sold}><Icon name={icons.truck}/>"Sold"</Gate>
      <Gate departure={:died}><Icon name={icons.flower_2}/>"Died"</Gate>
      <Gate departure={:missing}><Icon name={icons.search}/>"Missing"</Gate>
    </section>
  </div>
  <CarriedCard/>
}

view Column(class: Class) {
  <section class="column of-{class.name}" aria-label={class.title}>
    <header>
      <h2>{class.title}<b>"{count_class(books.ledger.moves, class, books.day)}"</b></h2>
      <Animal class={class}/>
    </header>
    for place in Place.all { <Paddock class={class} place={place}/> }
  </section>
}

view Paddock(class: Class, place: Place) {
  live cards = books.cards.filter(card => card.group.class == class and card.group.place == place)

  <div class="paddock at-{place.name}">
    <h3>{place.title}</h3>
    for card in @cards key card.group { <GroupCard card={card}/> }
    if @cards.is_empty() { <p class="nobody">"None"</p> }
    <DropHint target={:paddock(class, place)}/>
  </div>
}

view GroupCard(card: Card) {
  <button
    id={drag.card_id(card.group)}
    class="plain mob"
    class.lifted={drag.held?.group == card.group}
    on.pointerdown={drag.gesture.begin(card, event.handle)}
    on.click={forms.start_move(card, none)}
  >
    <CardFace card={card}/>
    <DropHint target={:mob(card.group)}/>
  </button>
}

view CarriedCard() {
  card = drag.held else return

  <div
    class="mob carried of-{card.group.class.name}"
    aria-hidden="true"
    style.left="{drag.gesture.pointer.x}px"
    style.top="{drag.gesture.pointer.y}px"
  >
    <CardFace card={card}/>
  </div>
}

view CardFace(card: Card) {
  <span class="mob-title"><span>"{card.group.name} "</span><b>"{card.head}"</b></span>
  <Dots head={card.head}/>
  <Tags group={card.group}/>
}

view Tags(group: Group) {
  <span class="tags">
    if standing_tag(group.standing) is some(text) {
      <span>
        if group.standing == :moved_up { <Icon name={icons.check}/> }
        {text}
      </span>
    }
    if books.held_back.is_due(group, books.day) {
      <span class="due"><Icon name={icons.arrow_right}/>{due_tag}</span>
    }
    if group.sex == :male and group.class != :bulls { <span>{males_tag}</span> }
  </span>
}

view Gate(departure: Departure, children: view()) {
  live gone = books.ledger.moves
    .filter(move => move.change == :leave(departure) and move.day <= books.day)
    .sum(move => Int(move.head))

  <div class="gate to-{departure.name}">
    <h3>children()</h3>
    <b>"{@gone}"</b>
    <DropHint target={:gate(departure)}/>
  </div>
}
