// What becomes of each of a season's entries, when a late one leaves too few animals for them.
import ./carry_forward { with_notes_from }
import ./counts { class_count }
import ./herd { Class, Group }
import ./moves { Day, Head, Move, closing_day, max_head }

pub type HeadOrNone = Int where 0 <= it <= max_head

// An entry, with the number and the note that it's to have. With no animals, it's removed. Only
// opening stock is ever `is_added`.
pub data Revision { entry: Move, head: HeadOrNone, note: Text, is_added: Bool = false }

pub fn unrevised(entry: Move) -> Revision { Revision { entry, head: entry.head, note: entry.note } }

pub fn Revision.is_change(self) -> Bool { @before() != @after() }

pub fn Revision.before(self) -> Move? {
  if @is_added { none } else { @entry }
}

pub fn Revision.after(self) -> Move? { Move { ..@entry, head: try Head.of(@head), note: @note } }

pub spec fn moves_before_all(revisions: [Revision]) -> List<Move> {
  revisions.filter_map(revision => revision.before())
}

pub fn moves_after_all(revisions: [Revision]) -> List<Move> {
  revisions.filter_map(revision => revision.after())
}

// Gives the season this opening stock, and leaves alone each entry that it already has. Those that
// are the same are paired off first, since a group can have several.
pub fn reopened(moves: [Move], take opening: List<Move>) -> List<Revision> {
  require every move in opening { move.change == :arrive(:opening) }

  claim moves_before_all(result) == moves
  claim every it in result {
    it.entry.change == :arrive(:opening) or it == unrevised(it.entry)
  }

  var outdated = List<Int>()
  for at, move in moves {
    invariant every it in outdated { 0 <= it < at and moves[it].change == :arrive(:opening) }
    invariant every it in opening { it.change == :arrive(:opening) }

    if move.change != :arrive(:opening) { continue }
    match opening.find_where(it => it.group == move.group and it.head == move.head) {
      some(same) => _ = opening.remove(same)
      none => outdated.push(at)
    }
  }

  var fresh = with_notes_from(outdated.map(at => moves[at]), opening)
  var revisions = moves.map(unrevised)
  for at in outdated {
    invariant every it in fresh { it.change == :arrive(:opening) }
    invariant every i, it in revisions { it.entry == moves[i] and not it.is_added }
    invariant every it in revisions {
      it.entry.change == :arrive(:opening) or it == unrevised(it.entry)
    }

    if fresh.find_where(it => it.group == moves[at].group) is some(found) {
      Move { head, note, .. } = fresh.remove(found)
      revisions[at] = Revision { entry: moves[at], head, note }
    } else {
      revisions[at].head = 0
    }
  }

  revisions + fresh.map(move => Revision { ..unrevised(move), is_added: true })
}

// These only take animals from one of the farm's groups to another.
pub fn is_adjustable(move: Move) -> Bool {
  move.change is :move_up(_) | :move_back(_) | :shift(_) | :split(_) | :join(_, _)
}

// Whether the one is the other, or else a smaller move that isn't dated before that day.
pub spec fn is_trimmed(before: Revision, after: Revision, first_day: Int) -> Bool {
  after == before
    or (before.entry.change is :move_up(_) | :move_back(_) | :shift(_) | :split(_) | :join(_, _)
      and before.entry.day >= first_day
      and after.head < before.head
      and after == Revision { ..before, head: after.head, note: after.note })
}

// Takes each day's shortfalls off that day's moves. A group that's still short is left so, for the
// ledger to refuse. `cause` ends the sentence that's added to a smaller move's note.
pub fn trimmed(take revisions: List<Revision>, first_day: Day, cause: Str) -> List<Revision> {
  claim result.size == revisions.size
  claim every at, revision in revisions { is_trimmed(revision, result[at], first_day) }

  var counts = Map<Group, Int>()
  var by_day = List.filled(closing_day + 1, List<Int>())
  for at, revision in revisions {
    invariant every day, positions in by_day {
      every it in positions { 0 <= it < at and revisions[it].entry.day == day }
    }

    by_day[revision.entry.day].push(at)
  }

  for day, positions in by_day {
    for at in positions {
      count_in(edit counts, revisions[at].entry, revisions[at].head)
    }

    if day < first_day { continue }
    while positions.last_where(at => spare_head(revisions[at], counts) > 0) is some(at) {
      cut = spare_head(revisions[at], counts)
      edit revision = revisions[at]
      revision.head -= cut
      revision.note = with_cause(revision.entry, cause)
      count_in(edit counts, revision.entry, -cut)
    }
  }

  revisions
}

// How much of its group's shortfall the entry can give up.
fn spare_head(revision: Revision, counts: Map<Group, Int>) -> Int {
  if not is_adjustable(revision.entry) { return 0 }
  min(revision.head, -(counts.get(revision.entry.group) else 0))
}

fn count_in(edit counts: Map<Group, Int>, move: Move, head: Int) {
  if move.source() is some(group) { counts.get_or_insert(group, 0) -= head }
  if move.destination() is some(group) { counts.get_or_insert(group, 0) += head }
}

fn with_cause(move: Move, cause: Str) -> Text {
  remark = "Was {move.head}, before {cause}."
  last = move.note.bytes.last() else return remark
  if last is '.' | '!' | '?' { "{move.note} {remark}" } else { "{move.note}. {remark}" }
}

// A shortfall that goes round a day's trip comes back to where it began, and goes round again. So
// the trip would lose far more animals than are missing.
pub fn cuts_a_round_trip(revisions: [Revision]) -> Bool {
  var legs = revisions.filter(it => is_adjustable(it.entry) and it.is_change()).map(it => it.entry)
  loop {
    reached = Set.of(legs.map(leg => (leg.day, leg.destination())))
    fed = legs.filter(leg => reached.has((leg.day, leg.source())))
    if fed.size == legs.size { return not legs.is_empty() }
    legs = fed
  }
}

// The sales, deaths, missing entries, births, purchases and finds, in the order they were entered.
pub spec fn comings_and_goings(moves: [Move]) -> List<Move> {
  moves.filter(
    move => move.change is :leave(_) | :arrive(:born) | :arrive(:bought) | :arrive(:found)
  )
}

pub spec fn herd_size(moves: [Move], day: Int) -> Int {
  Class.all.sum(class => class_count(moves, class, day))
}

pub proof fn comings_and_goings_are_kept(revisions: [Revision]) {
  require every it in revisions {
    it.entry.change == :arrive(:opening) or is_trimmed(unrevised(it.entry), it, 0)
  }

  claim comings_and_goings(moves_after_all(revisions))
    == comings_and_goings(moves_before_all(revisions))

  if revisions.size > 0 { comings_and_goings_are_kept(revisions[..revisions.size - 1]) }
}

pub proof fn trimming_keeps_the_herds_size(revisions: [Revision], day: Int) {
  require every it in revisions { is_trimmed(unrevised(it.entry), it, 0) }

  claim herd_size(moves_after_all(revisions), day) == herd_size(moves_before_all(revisions), day)

  if revisions.size == 0 { return }
  spec (rest, last) = (revisions[..revisions.size - 1], revisions[revisions.size - 1..])
  trimming_keeps_the_herds_size(rest, day)
  prove herd_size(moves_after_all(last), day) == herd_size(moves_before_all(last), day)
  prove moves_after_all(revisions) == moves_after_all(rest) + moves_after_all(last)
  prove moves_before_all(revisions) == moves_before_all(rest) + moves_before_all(last)
  herd_sizes_add_up(moves_after_all(rest), moves_after_all(last), day)
  herd_sizes_add_up(moves_before_all(rest), moves_before_all(last), day)
}

proof fn herd_sizes_add_up(some_moves: [Move], others: [Move], day: Int) {
  claim herd_size(some_moves + others, day) == herd_size(some_moves, day) + herd_size(others, day)
}
