// The age classes, and the groups of cattle that stand in them.
import json { Json }

// `stage` counts the yearly moves that it takes a calf to reach the class.
pub table Class | title: Str      | noun: Str       | stage: Int {
  calves        | "Calves"        | "calves"        | 0
  yearlings     | "Yearlings"     | "yearlings"     | 1
  heifers       | "Older heifers" | "older heifers" | 2
  cows          | "Cows"          | "cows"          | 3
  bulls         | "Bulls"         | "bulls"         | 2
}

pub type Sex = female | male

// The farm owns an animal in either place, so no class's total depends on this.
pub table Place | title: Str {
  home          | "On the farm"
  away          | "Away grazing"
}

// Where a group stands with this season's move up in age. Those that are `carried_in` were here
// when the season opened, and those that are `new` were born or bought since. Those that are
// `found` don't move up, since they may be the farm's own and have done so already.
pub type Standing = carried_in | new | found | moved_up

pub type Name = Text where not it.is_empty(), "Give the group a name."

// Animals that are alike in all of these ways make one group, which is one card on the board. So
// only a join can mix animals that have moved up in with those that haven't (see held_back.stet).
pub data Group {
  name: Name,
  class: Class,
  sex: Sex = :female,
  place: Place = :home,
  standing: Standing = :carried_in,
}

pub Class is Json
pub Sex is Json
pub Place is Json
pub Standing is Json
pub Group is Json

pub table suits(class: Class, sex: Sex) -> Bool {
  :heifers or :cows | :male   => false
  :bulls            | :female => false
  _                 | _       => true
}

// A grown class settles an animal's sex, and a young one takes whichever is given.
pub table sex_in(class: Class, given: Sex) -> Sex {
  :heifers or :cows | _ => :female
  :bulls            | _ => :male
  _                 | _ => given
}

// The class that an animal grows into, or none if it's fully grown.
pub table class_above(class: Class, sex: Sex) -> Class? {
  :calves         | _       => :yearlings
  :yearlings      | :female => :heifers
  :yearlings      | :male   => :bulls
  :heifers        | _       => :cows
  :cows or :bulls | _       => none
}

// Whether its animals have moved up or were found, and so mustn't move up for the rest of the
// season.
pub fn Group.is_settled(self) -> Bool { @standing is :moved_up | :found }

// The class that the group may still move up to this season.
pub fn Group.next_class(self) -> Class? {
  if @is_settled() { none } else { class_above(@class, @sex) }
}

// Whether the group would be expected to move up before the season ends. New animals may move up,
// but they're usually entered in the class that they'll end the season in. To ask about a card in
// the books, use `HeldBack.is_due`.
pub fn Group.is_due_unless_held_back(self) -> Bool {
  @standing == :carried_in and @next_class() is not none
}

// Whether they're different cards of one class, sex and place.
pub fn Group.runs_with(self, other: Group) -> Bool {
  other != self and other.class == @class and other.sex == @sex and other.place == @place
}

// A correction can only make animals younger. Otherwise it would be a second way to move up.
pub fn Group.can_go_back_to(self, class: Class) -> Bool {
  class.stage < @class.stage and suits(class, @sex)
}
