// Records what happened to some or all of a group.
import time { Date }
import unicode
import ../books
import ../rules/counts { Card, count_group }
import ../rules/edits { unchecked_moves_after }
import ../rules/herd { Class, Group, Name }
import ../rules/moves { Change, Day, Head, Move, is_allowed }
import ../rules/outlook { new_outlook }
import ../rules/words { action_title, caution, kind_of }
import ./mobs_to_join { MobsToJoin }
import ./other_cards { OtherCards }
import ./parts { DateField, EntryDialog, HeadField, day_in_season, edit_for }

// What's known when the form opens.
pub data MoveDraft { day: Day, head: Head, group: Group, change: Change? }

// Deaths usually come one at a time, and other moves usually take the whole group.
pub fn usual_head(change: Change?, present: Int) -> Head {
  match change {
    :leave(:died) | :leave(:missing) => 1
    :split(_) => Head.of(present / 2) else 1
    else => Head.of(present) else 1
  }
}

// A split or a join has the group's own name here, since the other one is given in another field.
fn as_choice(change: Change, group: Group) -> Change {
  match change {
    :split(_) => :split(group.name)
    :join(_, _) => :join(group.name, :carried_in)
    else => change
  }
}

fn choices_for(group: Group) -> List<Change> {
  ups = Class.all.map(class => Change.move_up(class))
  backs = Class.all.reversed().map(class => Change.move_back(class))
  usual: List<Change> = [
    :leave(:sold),
    :leave(:died),
    :leave(:missing),
    :split(group.name),
    :join(group.name, :carried_in),
    :shift(:away),
    :shift(:home),
  ]
  (ups + usual + backs).filter(
    change => change is :split(_) | :join(_, _) or is_allowed(group, change)
  )
}

// A join that's in the books can still be changed, even if its card was emptied again that day.
fn mobs_for(group: Group, day: Int, original: Move?) -> List<Card> {
  var mobs = books.ledger.cards_to_join(group, day)
  if original is some(move)
      and move.change is :join(_, _)
      and move.day == day
      and move.destination() is some(joined)
      and not mobs.any(card => card.group == joined) {
    mobs.push(Card { group: joined, head: 0 })
  }

  mobs
}

fn caution_for(move: Move, original: Move?) -> Text? {
  moves = try unchecked_moves_after(books.ledger.moves, edit_for(move, original))
  outlook = try new_outlook(moves, move)
  caution(outlook, try move.destination(), books.calendar)
}

// `original` is the entry that's being changed, if this isn't a new one.
pub view MoveForm(draft: MoveDraft, original: Move? = none, keeps_head: Bool = false, on.close) {
  var group = draft.group
  var change: Change? = draft.change.map(it => as_choice(it, draft.group))
  var new_name: Text = if draft.change is :split(name) { name } else { "" }
  var joined: Group? = if draft.change is :join(name, standing) {
    Group { ..draft.group, name, standing }
  } else {
    none
  }

  var date: Date? = books.calendar.date(draft.day)
  var head: Head? = draft.head
  var note: Text = original?.note else ""
  var is_head_chosen = keeps_head

  live shown_day = day_in_season(@date) else draft.day
  live present = count_group(books.ledger.moves, @group, @shown_day)
  live mobs = mobs_for(@group, @shown_day, original)
  live is_held_back = books.held_back.has(@group, @shown_day)
  live choices = choices_for(@group)

  // If she has switched to a card that doesn't allow what she chose, the form doesn't guess.
  live choice = @choices.first_where(it => it == @change)

  // The number follows the choice and the date, until she has entered one of her own.
  task offer_head {
    restart on @change, @present

    if not @is_head_chosen { @head = usual_head(@change, @present) }
  }

  fn switch_to(other: Group) {
    @group = other
    @is_head_chosen = true
  }

  fn entered(number: Head?) -> Move? {
    picked = try @choice
    chosen: Change = match picked {
      :split(_) => :split(try Name.of(unicode.trim(@new_name)))
      :join(_, _) => {
        mob = try @mobs.first_where(card => card.group == @joined)
        :join(mob.group.name, mob.group.standing)
      }
      else => picked
    }

    Move {
      day: try day_in_season(@date),
      head: try number,
      group: @group,
      change: chosen,
      note: unicode.trim(@note),
    }
  }

  kind = kind_of(@group)

  <EntryDialog
    title={draft.group.name}
    detail={if original is not none { kind } else { "{kind}. {@present} head on this date." }}
    move={entered(@head)}
    original={original}
    on.close={on.close()}
  >
    <fieldset class="choices">
      <legend>"What happened?"</legend>
      for option in @choices key option {
        <label>
          <input
            type="radio"
            name="change"
            checked={option == @change}
            on.change={@change = option}
          />
          {action_title(option)}
        </label>
      }
    </fieldset>
    if @choice is none {
      <p class="muted">"Choose what happened to these animals."</p>
    }
    if @change is :split(_) {
      <label>"Name for those split off" <input value={edit @new_name}/></label>
    }
    if @change is :join(_, _) {
      <MobsToJoin group={@group} day={@shown_day} cards={@mobs} joined={edit @joined}/>
    }

    // This holds for any number, so it stays while she types one.
    if entered(1) is some(move) and caution_for(move, original) is some(text) {
      <p class="muted">{text}</p>
    }
    if @choice is :move_back(_) and @group.standing == :moved_up {
      <p class="muted">
        "They won't be able to move up again this season. To take back the move up itself, change it in the journal."
      </p>
    } else if @choice is :move_back(_) and @is_held_back and not @group.is_settled() {
      <p class="muted">
        "After a join, they may include animals that have moved up or were found, so they won't be able to move up this season."
      </p>
    }

    // A card's button goes once it's chosen, and the focus then falls back to this.
    <div class="stack resting-place" tabindex="-1">
      <div class="pair">
        <HeadField head={edit @head} autofocus on.input={@is_head_chosen = true}/>
        <DateField date={edit @date}/>
      </div>
      if original is none and @present == 0 and day_in_season(@date) is some(day) {
        <OtherCards group={@group} day={day} on.choose={switch_to(value)}/>
      }
    </div>
    <label>"Note" <input placeholder="Buyer, docket number or cause" value={edit @note}/></label>
  </EntryDialog>
}
