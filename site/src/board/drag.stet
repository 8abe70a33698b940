// Dragging a card. A drop only opens the form, so a drag that's interrupted has nothing to undo.
import browser
import page
import extra/sortable/dragging
import widgets/toasts
import ../books
import ../forms/forms
import ../rules/counts { Card }
import ../rules/drops { Target, all_targets, change_for, landing }
import ../rules/herd { Group }
import ../rules/moves { is_allowed }
import ../rules/refusals { why_not }
import ../rules/words { action_title }

pub var held: Card? = none
var aimed_at: Target? = none

pub live gesture =
  dragging.drag<Card>(on.lift: lift(value), on.follow: aim(), on.drop: drop(), on.cancel: release())

fn board_element() -> HTMLElement? { document.query_selector(".board")?.as<HTMLElement>() }

fn lift(card: Card) {
  @held = card
  @gesture.capture_in(board_element() else return)
}

fn aim() {
  card = @held else return
  @aimed_at = all_targets(card.group, books.cards)
    .first_where(target => is_under_pointer(target))
    .map(target => landing(card.group, target))
}

// The id of the group's card on the board.
pub fn card_id(group: Group) -> HtmlName? {
  "card-{try books.cards.find_where(card => card.group == group)}"
}

fn is_under_pointer(target: Target) -> Bool {
  box = page.rect(match target {
    :mob(group) => "#{card_id(group) else return false}"
    :paddock(class, place) => ".column.of-{class.name} .at-{place.name}"
    :gate(departure) => ".gate.to-{departure.name}"
  }) else return false

  0.0 <= @gesture.pointer.x - box.x <= box.width and 0.0 <= @gesture.pointer.y - box.y <= box.height
}

fn drop() {
  aim()
  (dropped, target) = (@held, @aimed_at)
  release()
  card = dropped else return
  change = change_for(card.group, target else return) else return
  if is_allowed(card.group, change) {
    forms.start_move(card, change)
  } else {
    toasts.show(why_not(card.group, change), kind: :warning, duration: 8s)
  }
}

fn release() {
  @held = none
  @aimed_at = none
}

task cancel_at_escape {
  run while @held is not none

  await Window.wait_for_key("Escape")
  @gesture.stop()
  release()
}

task scroll_at_edges {
  run while @held is not none

  var last_frame = await Window.next_frame()
  loop {
    now = await Window.next_frame()
    @gesture.scroll_near_edges(board_element() else return, now - last_frame)
    last_frame = now
    aim()
  }
}

// While a card is held, this says what dropping it here would record.
pub view DropHint(target: Target) {
  group = @held?.group else return
  change = change_for(group, target) else return

  if is_allowed(group, change) and landing(group, target) == target {
    <span class="drop-hint" class.aimed={@aimed_at == target}>
      <span>
        if change is :join(name, _) { "Join {name}" } else { "{action_title(change)}" }
      </span>
    </span>
  }
}
