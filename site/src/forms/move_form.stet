// Records what happened to some or all of a group.
import time { Date }
import unicode
import ../books
import ../rules/choices { Choice, choice_of, choices_for, usual_head }
import ../rules/counts { count_group }
import ../rules/herd { Group, Name }
import ../rules/moves { Change, Day, Head, Move }
import ../rules/words { choice_title, kind_of }
import ./cautions { OutlookCaution, ReclassCaution }
import ./mobs_to_join { MobsToJoin, mobs_for }
import ./other_cards { OtherCards }
import ./parts { DateField, EntryDialog, HeadField, day_in_season }

// What's known when the form opens. With `keeps_head`, the number is a fact and not a suggestion,
// so it stays whatever she chooses.
pub data MoveDraft { day: Day, head: Head, group: Group, change: Change?, keeps_head: Bool }

// `original` is the entry that's being changed, if this isn't a new one.
pub view MoveForm(draft: MoveDraft, original: Move? = none, on.close) {
  var group = draft.group
  var choice: Choice? = draft.change.map(choice_of)
  var new_name: Text = if draft.change is :split(name) { name } else { "" }
  var joined: Group? = if draft.change is :join(name, standing) {
    Group { ..draft.group, name, standing }
  } else {
    none
  }

  var date: Date? = books.calendar.date(draft.day)
  var head: Head? = draft.head
  var note: Text = original?.note else ""
  var keeps_head = draft.keeps_head

  live shown_day = day_in_season(@date) else draft.day
  live present = count_group(books.ledger.moves, @group, @shown_day)
  live mobs = mobs_for(@group, @shown_day, original)
  live choices = choices_for(@group)

  // If she has switched to a card that doesn't allow what she chose, the form doesn't guess.
  live has_choice = @choices.any(it => it == @choice)

  // The number follows the choice and the date, until she has entered one of her own.
  task suggest_head {
    restart on @choice, @present

    if not @keeps_head { @head = usual_head(@choice, @present) }
  }

  fn switch_to(other: Group) {
    @group = other
    @keeps_head = true
  }

  // The move that the fields describe, or none until they're all filled in.
  fn entered(number: Head?) -> Move? {
    if not @has_choice { return none }
    change: Change = match try @choice {
      :ready(ready) => ready
      :split => :split(try Name.of(unicode.trim(@new_name)))
      :join => {
        mob = try @mobs.first_where(card => card.group == @joined)
        :join(mob.group.name, mob.group.standing)
      }
    }

    Move {
      day: try day_in_season(@date),
      head: try number,
      group: @group,
      change,
      note: unicode.trim(@note),
    }
  }

  kind = kind_of(@group)

  <EntryDialog
    title={draft.group.name}
    detail={if original is not none { kind } else { "{kind}. {@present} head on this date." }}
    move={entered(@head)}
    original={original}
    on.close={on.close()}
  >
    <fieldset class="choices">
      <legend>"What happened?"</legend>
      for option in @choices key option {
        <label>
          <input
            type="radio"
            name="change"
            checked={option == @choice}
            on.change={@choice = option}
          />
          {choice_title(option)}
        </label>
      }
    </fieldset>
    if not @has_choice {
      <p class="muted">"Choose what happened to these animals."</p>
    }
    if @choice is :split {
      <label>"Name for those split off" <input value={edit @new_name}/></label>
    }
    if @choice is :join {
      <MobsToJoin group={@group} day={@shown_day} cards={@mobs} joined={edit @joined}/>
    }

    // This holds for any number, so it stays while she types one.
    if entered(1) is some(move) { <OutlookCaution move={move} original={original}/> }
    if @has_choice and @choice is :ready(:move_back(_)) {
      <ReclassCaution group={@group} day={@shown_day}/>
    }

    // A card's button goes once it's chosen, and the focus then falls back to this.
    <div class="stack resting-place" tabindex="-1">
      <div class="pair">
        <HeadField head={edit @head} autofocus on.input={@keeps_head = true}/>
        <DateField date={edit @date}/>
      </div>
      if original is none and @present == 0 and day_in_season(@date) is some(day) {
        <OtherCards group={@group} day={day} on.choose={switch_to(value)}/>
      }
    </div>
    <label>"Note" <input placeholder="Buyer, docket number or cause" value={edit @note}/></label>
  </EntryDialog>
}
