const calves = Group { name: "Blue tags", class: :calves }

fn after(group: Group, change: Change) -> Group {
  expect is_allowed(group, change)
  Move { day: 0, head: 1, group, change }.destination() else panic("they've left the farm")
}

test "heifers grow into cows, and males into bulls" {
  expect Class.all.map(class => Group { ..calves, class }.next_class())
    == [some(:yearlings), some(:heifers), some(:cows), none, none]
  expect Group { ..calves, class: :yearlings, sex: :male }.next_class() == :bulls
  expect not is_allowed(calves, :move_up(:cows))
}

test "a group that has moved up can't again, even after it's split, shifted or moved back" {
  yearlings = after(calves, :move_up(:yearlings))
  expect not is_allowed(yearlings, :move_up(:heifers))
  expect not is_allowed(after(yearlings, :split("Smalls")), :move_up(:heifers))
  expect not is_allowed(after(yearlings, :shift(:away)), :move_up(:heifers))
  expect not is_allowed(after(yearlings, :move_back(:calves)), :move_up(:yearlings))
}

test "a correction can't make animals older, or change their sex" {
  expect not is_allowed(calves, :move_back(:yearlings))
  expect not is_allowed(Group { ..calves, class: :cows }, :move_back(:bulls))
}

test "only calves are born, and they aren't due to move up" {
  newborn = Group { ..calves, standing: :new }
  expect is_allowed(newborn, :arrive(:born))
  expect not newborn.is_due_unless_held_back() and calves.is_due_unless_held_back()
  expect not is_allowed(Group { ..newborn, class: :cows }, :arrive(:born))
}
