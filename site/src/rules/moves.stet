// A move is one line of the books. It takes animals out of one group, or puts them into one, or
// does both.
import json { Json }
import ./herd { Class, Group, Name, Place, Standing, suits }

// No move is later than this day, which is the last of a season that has a 29 February.
pub const closing_day = 365

// The days since the season opened on 1 June.
pub type Day = Int where 0 <= it <= closing_day

// The limit is far above any farm's herd, and catches a number that's typed in the wrong field.
pub const max_head = 99_999
pub type Head = Int where 1 <= it <= max_head, "Enter a whole number from 1 to 99,999."

pub type Arrival = opening | born | bought | found
pub type Departure = sold | died | missing

pub type Change =
  | arrive(Arrival)
  | leave(Departure)
  | move_up(Class)
  | move_back(Class)
  | shift(Place)
  | split(Name)
  // The card that's joined has the group's own class, sex and place.
  | join(name: Name, standing: Standing)

// `group` is where an arrival's animals go, and where any other move's come from.
pub data Move { day: Day, head: Head, group: Group, change: Change, note: Text = "" }

pub Arrival is Json
pub Departure is Json
pub Change is Json
pub Move is Json

pub fn Move.source(self) -> Group? {
  if @change is :arrive(_) { none } else { @group }
}

pub fn Move.destination(self) -> Group? {
  match @change {
    :arrive(_) => @group
    :leave(_) => none
    :move_up(class) => Group { ..@group, class, standing: :moved_up }
    :move_back(class) => Group { ..@group, class }
    :shift(place) => Group { ..@group, place }
    :split(name) => Group { ..@group, name }
    :join(name, standing) => Group { ..@group, name, standing }
  }
}

// Whether it moves animals up, or joins them to a card that can move up.
pub fn Move.leads_up(self) -> Bool {
  @change is :move_up(_) or (@change is :join(_, _) and @destination()?.next_class() is not none)
}

// Whether this can ever happen to the group, however many animals it has.
pub fn is_allowed(group: Group, change: Change) -> Bool {
  match change {
    :arrive(:opening) => suits(group.class, group.sex) and group.standing == :carried_in
    :arrive(:born) => group.class == :calves and group.standing == :new
    :arrive(:bought) => suits(group.class, group.sex) and group.standing == :new
    :arrive(:found) => suits(group.class, group.sex) and group.standing is :found | :new
    :leave(_) => true
    :move_up(class) => group.next_class() == class
    :move_back(class) => group.can_go_back_to(class)
    :shift(place) => place != group.place
    :split(name) => name != group.name
    :join(name, standing) => name != group.name or standing != group.standing
  }
}

// Older books have their found animals among the new ones, where they can move up. Such an entry
// is still read, and can be changed, but no more are made.
pub fn Move.is_older_find(self) -> Bool { @change == :arrive(:found) and @group.standing == :new }

// Opening stock is what the farm owned as the season began, so it can't have a later date.
pub fn Move.is_possible(self) -> Bool {
  is_allowed(@group, @change) and (@change != :arrive(:opening) or @day == 0)
}

// The books don't name single animals. But whichever moves one animal takes part in, each starts
// from the group that the one before left it in.
pub spec fn is_one_animals_path(path: [Move]) -> Bool {
  (every move in path { is_allowed(move.group, move.change) }) and every i in 1..path.size {
    path[i].source() is not none and path[i].source() == path[i - 1].destination()
  }
}
