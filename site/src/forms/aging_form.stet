// The yearly move up in age, for all the groups that are due it at once.
import time { Date }
import ../books
import ../rules/aging { due_moves }
import ../rules/herd { Group }
import ./parts { DateField, FormDialog, day_in_season }

pub view AgingForm(on.close) {
  var date: Date? = books.calendar.date(books.day)
  var unticked = Set<Group>()

  live day = day_in_season(@date)
  live due = due_moves(books.ledger, @day else books.day)
  live chosen = @due.filter(move => not @unticked.has(move.group))
  live head = @chosen.sum(move => Int(move.head))

  fn record() {
    on_day = @day else return
    if not books.save(
      :record(@chosen),
      "{@head} head moved up on {books.calendar.label(on_day)}.",
    ) {
      return
    }

    books.show_day(on_day)
    on.close()
  }

  <FormDialog
    title="Yearly move up"
    detail="These animals were here at opening and haven't moved up. Any that a later entry needs in their present group are left out."
    accept="Move up {@head} head"
    objection={books.why_refused(:record(@chosen))?.reason}
    is_complete={@day is not none and @head > 0}
    on.accept={record()}
    on.close={on.close()}
  >
    // The focus starts here and not in the field, so a second Enter on the button moves nobody up.
    <div class="resting-place" tabindex="-1" autofocus><DateField date={edit @date}/></div>
    <div class="stack due-groups">
      for move in @due key move.group {
        <label>
          <input
            type="checkbox"
            checked={not @unticked.has(move.group)}
            on.change={
              if checked {
                _ = @unticked.swap_remove(move.group)
              } else {
                @unticked.add(move.group)
              }
            }
          />
          if move.change is :move_up(class) {
            "{move.group.name}: {move.head} from {move.group.class.noun} to {class.noun}"
          }
        </label>
      }
      if @due.is_empty() {
        <p class="muted">"No group is due to move up on this date."</p>
      }
    </div>
  </FormDialog>
}
