test "a card is offered just what can happen to it, and can always be split or joined" {
  expect choices_for(Group { name: "Blue tags", class: :heifers, place: :away }) == [
    :ready(:move_up(:cows)),
    :ready(:leave(:sold)),
    :ready(:leave(:died)),
    :ready(:leave(:missing)),
    :split,
    :join,
    :ready(:shift(:home)),
    :ready(:move_back(:yearlings)),
    :ready(:move_back(:calves)),
  ]
}
