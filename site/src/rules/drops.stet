// What it means to drop a card on each part of the board.
import ./counts { Card }
import ./herd { Class, Group, Place }
import ./moves { Change, Departure }

pub type Target = mob(Group) | paddock(Class, Place) | gate(Departure)

// The cards that the group could join come first, since they lie over a paddock.
pub fn all_targets(group: Group, cards: [Card]) -> List<Target> {
  mobs = cards.filter(card => group.runs_with(card.group)).map(card => Target.mob(card.group))
  paddocks = Class.all.flat_map(class => Place.all.map(place => Target.paddock(class, place)))
  mobs + paddocks + Departure.all.map(departure => Target.gate(departure))
}

// Animals don't travel when they change class, so all of another column is one target.
pub fn landing(group: Group, target: Target) -> Target {
  match target {
    :paddock(class, _) if class != group.class => :paddock(class, group.place)
    else => target
  }
}

// The change that a drop asks for, which may not be allowed. It's none where the group already is.
pub fn change_for(group: Group, target: Target) -> Change? {
  match target {
    :mob(other) if group.runs_with(other) => :join(other.name, other.standing)
    :gate(departure) => :leave(departure)
    :paddock(class, _) if class.stage > group.class.stage => :move_up(class)
    :paddock(class, _) if class != group.class => :move_back(class)
    :paddock(_, place) if place != group.place => :shift(place)
    else => none
  }
}
