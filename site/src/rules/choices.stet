// What the move form lets her say has happened to a group.
import ./herd { Class, Group }
import ./moves { Change, Head, is_allowed }

// A split isn't a change until it has a name, and nor is a join until it has a card.
pub type Choice = ready(Change) | split | join

pub fn choice_of(change: Change) -> Choice {
  match change {
    :split(_) => :split
    :join(_, _) => :join
    else => :ready(change)
  }
}

// They're in the order that the form lists them.
pub fn choices_for(group: Group) -> List<Choice> {
  ups = allowed(group, Class.all.map(class => Change.move_up(class)))
  departures = allowed(group, [:leave(:sold), :leave(:died), :leave(:missing)])
  shifts = allowed(group, [:shift(:away), :shift(:home)])
  backs = allowed(group, Class.all.reversed().map(class => Change.move_back(class)))
  ups + departures + [Choice.split, :join] + shifts + backs
}

fn allowed(group: Group, changes: [Change]) -> List<Choice> {
  changes.filter(change => is_allowed(group, change)).map(change => Choice.ready(change))
}

// Deaths usually come one at a time, and other moves usually take the whole group.
pub fn usual_head(choice: Choice?, present: Int) -> Head {
  match choice {
    :ready(:leave(:died)) | :ready(:leave(:missing)) => 1
    :split => Head.of(present / 2) else 1
    else => Head.of(present) else 1
  }
}
