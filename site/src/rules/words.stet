// How moves and cards are put to the bookkeeper. refusals.stet has the words for a refusal.
import ./calendar { Calendar }
import ./choices { Choice }
import ./herd { Class, Group, Standing }
import ./moves { Change, Move }
import ./outlook { Outlook, ReclassWarning }

const split_title = "Split"
const join_title = "Join another mob"

// What a change is called while it's being chosen.
pub fn action_title(change: Change) -> Text {
  match change {
    :arrive(:opening) => "Opening stock"
    :arrive(:born) => "Born"
    :arrive(:bought) => "Bought"
    :arrive(:found) => "Found"
    :leave(:sold) => "Sold"
    :leave(:died) => "Died"
    :leave(:missing) => "Missing"
    :move_up(class) => "Move up to {class.noun}"
    :move_back(class) => "Reclass as {class.noun}"
    :shift(:away) => "Send to grazing"
    :shift(:home) => "Bring home"
    :split(_) => split_title
    :join(_, _) => join_title
  }
}

pub fn choice_title(choice: Choice) -> Text {
  match choice {
    :ready(change) => action_title(change)
    :split => split_title
    :join => join_title
  }
}

// The heading that the journal files a change under.
pub fn entry_kind(change: Change) -> Text {
  match change {
    :arrive(_) | :leave(_) | :split(_) => action_title(change)
    :move_up(_) => "Moved up"
    :move_back(_) => "Reclassed"
    :shift(_) => "Grazing"
    :join(_, _) => "Joined"
  }
}

// What happened to a move's animals, as in "sent to grazing".
pub fn outcome(change: Change) -> Text {
  match change {
    :arrive(:opening) => "on hand at opening"
    :arrive(_) | :leave(_) => action_title(change).lower_ascii()
    :move_up(class) => "moved up to {class.noun}"
    :move_back(class) => "reclassed as {class.noun}"
    :shift(:away) => "sent to grazing"
    :shift(:home) => "brought home"
    :split(name) => "split off to {name}"
    :join(name, _) => "joined {name}"
  }
}

pub fn kind_of(group: Group) -> Text { "{group.class.title}, {group.place.title.lower_ascii()}" }

// The tags on a card. Cards can differ in their standing alone, so a form's list shows that too.
pub table standing_tag(standing: Standing) -> Str? {
  :carried_in => none
  :new        => "New this season"
  :found      => "Found this season"
  :moved_up   => "Moved up"
}

pub const due_tag = "Due to move up"
pub const males_tag = "Males"

pub table singular(class: Class) -> Str {
  :calves    => "calf"
  :yearlings => "yearling"
  :heifers   => "older heifer"
  :cows      => "cow"
  :bulls     => "bull"
}

pub fn describe(move: Move) -> Text { "{move.group.name}: {move.head} {outcome(move.change)}" }

pub fn deletion_summary(move: Move) -> Text { "Deleted “{describe(move)}”." }

// `other` is the card that the animals are put on.
pub fn caution(outlook: Outlook, other: Group, calendar: Calendar) -> Text {
  "As part of {other.name}, " + match outlook {
    :due => "they'll be due to move up this season."
    :by_hand => "they'll be left out of “Yearly move up”."
    :only_before(day) => "they won't be able to move up from {calendar.label(day)} on."
    :no_move_up => "they won't be able to move up this season."
  }
}

pub fn reclass_caution(warning: ReclassWarning) -> Text {
  match warning {
    :moved_up => "They won't be able to move up again this season. "
      + "To take back the move up itself, change it in the journal."
    :held_back_by_join =>
      "After a join, they may include animals that have moved up or were found, "
        + "so they won't be able to move up this season."
  }
}
