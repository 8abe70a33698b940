// The books only count groups. This proves that there could be single animals behind the counts, so
// that a rule about one animal is a rule about the books. None of it runs.
import ./counts { group_count }
import ./held_back { an_animal_moves_up_once, is_trail }
import ./herd { Group, suits }
import ./ledger { Ledger }
import ./moves { Move, closing_day, is_allowed, is_one_animals_path }
import ./turns { is_in_turn, order_of, turns_leave_no_group_short }

// `path` has the moves that the animal takes part in, and `turns` has their places in the order.
spec data Animal { path: List<Move>, turns: List<Int> }

// Where it ends up, which is none if it has left the farm.
spec fn Animal.group(self) -> Group? { (try @path.last()).destination() }

// It arrives, and each of its later moves starts where the one before left it.
spec fn Animal.follows(self, order: [Move]) -> Bool {
  @path.size > 0
    and @path[0].change is :arrive(_)
    and is_one_animals_path(@path)
    and @turns.size == @path.size
    and (every i, turn in @turns { 0 <= turn < order.size and order[turn] == @path[i] })
    and every later in 0..@turns.size {
      every earlier in 0..later { @turns[earlier] < @turns[later] }
    }
}

spec fn Animal.ages_once_at_most(self) -> Bool {
  first = @path.first() else return false
  @path.count(move => move.change is :move_up(_)) <= 1
    and (@group()?.class.stage else 0) <= first.group.class.stage + 1
}

spec fn taking_turn(herd: [Animal], turn: Int) -> Int { herd.count(it => it.turns.has(turn)) }

spec fn standing_in(herd: [Animal], group: Group) -> Int { herd.count(it => it.group() == group) }

// Each move is made by just as many different animals as it says, and each group's closing count
// is the number of animals that end up in it.
spec fn accounts_for(herd: [Animal], order: [Move]) -> Bool {
  (every animal in herd { animal.follows(order) })
    and (every turn, move in order { taking_turn(herd, turn) == move.head })
    and every group: Group {
      standing_in(herd, group) == group_count(order, group, closing_day)
    }
}

// For any books, there's a herd that makes exactly their entries, and none of it moves up twice.
pub proof fn no_animal_in_the_books_moves_up_twice(ledger: Ledger) {
  spec order = order_of(ledger.moves)
  spec herd = herd_of(order)
  claim is_permutation(order, ledger.moves) and is_in_turn(order) and accounts_for(herd, order)
  claim every animal in herd { animal.ages_once_at_most() }

  turns_leave_no_group_short(ledger.moves)
  moves_in_turn_have_animals(order)
  prove every animal in herd { animal.ages_once_at_most() } by {
    an_animals_path_is_a_trail(animal, order, ledger.moves)
    an_animal_moves_up_once(animal.path, ledger.moves)
  }
}

proof fn an_animals_path_is_a_trail(animal: Animal, order: [Move], moves: [Move]) {
  require animal.follows(order) and is_in_turn(order) and is_permutation(order, moves)

  claim is_trail(animal.path, moves)
}

// The books never close with a male cow or a female bull.
pub proof fn no_group_is_of_the_wrong_sex(ledger: Ledger) {
  claim every group: Group {
    suits(group.class, group.sex) or group_count(ledger.moves, group, closing_day) == 0
  }

  turns_leave_no_group_short(ledger.moves)
  no_turn_gives_the_wrong_sex(order_of(ledger.moves))
}

proof fn no_turn_gives_the_wrong_sex(order: [Move]) {
  require is_in_turn(order) and every move in order { is_allowed(move.group, move.change) }
  decreases order.size

  claim every group: Group {
    suits(group.class, group.sex) or group_count(order, group, closing_day) == 0
  }

  if order.size == 0 { return }
  spec before = order[..order.size - 1]
  no_turn_gives_the_wrong_sex(before)
}

// This is one of the herds that would do.
spec fn herd_of(order: [Move]) -> List<Animal> {
  decreases order.size

  move = order.last() else return []
  with_move(herd_of(order[..order.size - 1]), move, order.size - 1, move.head)
}

// The herd once `head` of its animals have made the move.
spec fn with_move(herd: [Animal], move: Move, turn: Int, head: Int) -> List<Animal> {
  decreases head

  if head <= 0 { return herd }
  with_one_more(with_move(herd, move, turn, head - 1), move, turn)
}

spec fn with_one_more(herd: [Animal], move: Move, turn: Int) -> List<Animal> {
  if move.source() is none { return herd + [Animal { path: [move], turns: [turn] }] }
  at = herd.find_where(it => it.group() == move.group) else return herd
  herd.with_item_at(at, Animal { path: herd[at].path + [move], turns: herd[at].turns + [turn] })
}

proof fn moves_in_turn_have_animals(order: [Move]) {
  require is_in_turn(order) and every move in order { is_allowed(move.group, move.change) }
  decreases order.size

  claim accounts_for(herd_of(order), order)

  if order.size == 0 { return }
  spec turn = order.size - 1
  spec before = order[..turn]
  prove every at in 0..turn { before[..at] == order[..at] }
  moves_in_turn_have_animals(before)
  prove every animal in herd_of(before) { animal.follows(order) and not animal.turns.has(turn) }
  a_move_has_animals(herd_of(before), order, order[turn].head)
}

proof fn a_move_has_animals(herd: [Animal], order: [Move], head: Int) {
  require order.size > 0 and head >= 0

  spec turn = order.size - 1
  spec move = order[turn]

  require is_allowed(move.group, move.change)
  require every animal in herd { animal.follows(order) }
  require move.source() is none or head <= standing_in(herd, move.group)
  decreases head

  spec after = with_move(herd, move, turn, head)
  claim every animal in after { animal.follows(order) }
  claim every any_turn: Int {
    taking_turn(after, any_turn)
      == taking_turn(herd, any_turn) + if any_turn == turn { head } else { 0 }
  }

  claim every group: Group {
    standing_in(after, group)
      == standing_in(herd, group)
        + (if move.destination() == group { head } else { 0 })
        - (if move.source() == group { head } else { 0 })
  }

  if head == 0 { return }
  a_move_has_animals(herd, order, head - 1)
  one_more_makes_the_move(with_move(herd, move, turn, head - 1), order)
}

proof fn one_more_makes_the_move(herd: [Animal], order: [Move]) {
  require order.size > 0

  spec turn = order.size - 1
  spec move = order[turn]

  require is_allowed(move.group, move.change)
  require every animal in herd { animal.follows(order) }
  require move.source() is none or standing_in(herd, move.group) > 0

  spec after = with_one_more(herd, move, turn)
  claim every animal in after { animal.follows(order) }
  claim every any_turn: Int {
    taking_turn(after, any_turn)
      == taking_turn(herd, any_turn) + if any_turn == turn { 1 } else { 0 }
  }

  claim every group: Group {
    standing_in(after, group)
      == standing_in(herd, group)
        + (if move.destination() == group { 1 } else { 0 })
        - (if move.source() == group { 1 } else { 0 })
  }

  if move.source() is none { return }
  prove move.destination() != move.group
  if herd.find_where(it => it.group() == move.group) is some(at) {
    spec animal = herd[at]
    prove animal.follows(order)
    prove animal.turns[animal.turns.size - 1] < turn
    prove not animal.turns.has(turn)
    prove Animal { path: animal.path + [move], turns: animal.turns + [turn] }.follows(order)
  }
}
