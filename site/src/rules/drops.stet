// What it means to drop a card on each part of the board.
import ./herd { Class, Group, Place }
import ./moves { Change, Departure }

pub type Target = paddock(Class, Place) | gate(Departure)

pub fn all_targets() -> List<Target> {
  paddocks = Class.all.flat_map(class => Place.all.map(place => Target.paddock(class, place)))
  paddocks + Departure.all.map(departure => Target.gate(departure))
}

// Animals don't travel when they change class, so all of another column is one target.
pub fn landing(group: Group, target: Target) -> Target {
  match target {
    :paddock(class, _) if class != group.class => :paddock(class, group.place)
    else => target
  }
}

// The change that a drop asks for, which may not be allowed. It's none where the group already is.
pub fn change_for(group: Group, target: Target) -> Change? {
  match target {
    :gate(departure) => :leave(departure)
    :paddock(class, _) if class.stage > group.class.stage => :move_up(class)
    :paddock(class, _) if class != group.class => :move_back(class)
    :paddock(_, place) if place != group.place => :shift(place)
    else => none
  }
}
