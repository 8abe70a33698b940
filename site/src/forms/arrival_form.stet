// Puts animals on the books: the opening stock, and those that are born, bought or found.
import text_search
import time { Date }
import unicode
import widgets/combobox { Combobox }
import ../books
import ../rules/herd { Class, Group, Name, Standing, sex_in }
import ../rules/moves { Arrival, Day, Head, Move }
import ../rules/words { action_title, kind_of }
import ./parts { DateField, EntryDialog, HeadField, day_in_season }

// What's known when the form opens.
pub data ArrivalDraft { arrival: Arrival, day: Day, class: Class = :cows, head: Head? = none }

// `original` is the entry that's being changed, if this isn't a new one.
pub view ArrivalForm(draft: ArrivalDraft, original: Move?, on.close) {
  var arrival = draft.arrival
  var name: Text = original?.group.name else ""
  var chosen_class = draft.class
  var is_male = original?.group.sex == :male
  var is_away = original?.group.place == :away
  var head = draft.head
  var date: Date? = books.calendar.date(draft.day)
  var note: Text = original?.note else ""

  live class: Class = if @arrival == :born { :calves } else { @chosen_class }
  live standing: Standing = match @arrival {
    :opening => :carried_in
    :born | :bought => :new

    // Later entries may rest on a find from older books, and may even have moved it up.
    :found => if original?.is_older_find() == true { :new } else { :found }
  }

  live earlier_groups = Set.of(
    books.ledger.moves
      .filter(
        move => move.change == :arrive(@arrival) and text_search.contains(move.group.name, @name)
      )
      .map(move => Group { ..move.group, standing: @standing })
  ).keys()

  fn join(group: Group) {
    @name = group.name
    @chosen_class = group.class
    @is_male = group.sex == :male
    @is_away = group.place == :away
  }

  fn entered() -> Move? {
    group = Group {
      name: try Name.of(unicode.trim(@name)),
      class: @class,
      sex: sex_in(@class, if @is_male { :male } else { :female }),
      place: if @is_away { :away } else { :home },
      standing: @standing,
    }

    day = if @arrival == :opening { 0 } else { try day_in_season(@date) }
    Move { day, head: try @head, group, change: :arrive(@arrival), note: unicode.trim(@note) }
  }

  <EntryDialog
    title={original?.group.name else "Add animals"}
    detail="Animals with the same name and details share a card."
    move={entered()}
    original={original}
    on.close={on.close()}
  >
    <fieldset class="choices">
      <legend>"Where did they come from?"</legend>
      for choice in Arrival.all {
        <label>
          <input
            type="radio"
            name="arrival"
            checked={choice == @arrival}
            on.change={@arrival = choice}
          />
          {action_title(:arrive(choice))}
        </label>
      }
    </fieldset>
    if @arrival == :found {
      <p class="muted">
        if @standing == :found {
          "Found animals don't move up this season, so enter them in the class that they'll end it in. "
        }
        "If they were recorded as missing this season, change that entry in the journal instead."
      </p>
    }
    <div class="pair">
      <label>
        "Group's name"
        <Combobox
          aria-label="Group's name"
          autofocus
          text={@name}
          options={@earlier_groups}
          no_options=""
          on.input={@name = value}
          on.pick={join(value)}
        >
          view row(group) {
            "{group.name} "<small class="muted">{kind_of(group)}</small>
          }
        </Combobox>
      </label>
      <label>
        "Class"
        <select
          aria-label="Class"
          disabled={@arrival == :born}
          value={@class}
          on.change={@chosen_class = value}
        >
          for choice in Class.all { <option value={choice.name}>{choice.title}</option> }
        </select>
      </label>
      <HeadField head={edit @head}/>
      if @arrival != :opening { <DateField date={edit @date}/> }
    </div>
    <div class="pair">
      <label><input type="checkbox" checked={edit @is_away}/>"They're away grazing"</label>
      if @class is :calves | :yearlings {
        <label><input type="checkbox" checked={edit @is_male}/>"They're males"</label>
      }
    </div>
    <label>"Note" <input placeholder="Seller or docket number" value={edit @note}/></label>
  </EntryDialog>
}
