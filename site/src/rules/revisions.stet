// What becomes of each of a season's entries, when a late one leaves too few animals for them.
import ./carry_forward { with_notes_from }
import ./herd { Group }
import ./moves { Day, Head, Move, closing_day, max_head }

pub type HeadOrNone = Int where 0 <= it <= max_head

// An entry, with the number and the note that it's to have. With no animals, it's removed. Only
// opening stock is ever `is_added`.
pub data Revision { entry: Move, head: HeadOrNone, note: Text, is_added: Bool = false }

pub fn unrevised(entry: Move) -> Revision { Revision { entry, head: entry.head, note: entry.note } }

pub fn Revision.is_change(self) -> Bool { self != unrevised(@entry) }

pub fn Revision.before(self) -> Move? {
  if @is_added { none } else { @entry }
}

pub fn Revision.after(self) -> Move? { Move { ..@entry, head: try Head.of(@head), note: @note } }

pub fn moves_after_all(revisions: [Revision]) -> List<Move> {
  revisions.filter_map(revision => revision.after())
}

// Gives the season this opening stock, and leaves alone each entry that it already has. Those that
// are the same are paired off first, since a group can have several.
pub fn reopened(moves: [Move], take opening: List<Move>) -> List<Revision> {
  var outdated = List<Int>()
  for at, move in moves {
    if move.change != :arrive(:opening) { continue }
    match opening.find_where(it => it.group == move.group and it.head == move.head) {
      some(same) => _ = opening.remove(same)
      none => outdated.push(at)
    }
  }

  var fresh = with_notes_from(outdated.map(at => moves[at]), opening)
  var revisions = moves.map(unrevised)
  for at in outdated {
    if fresh.find_where(it => it.group == moves[at].group) is some(found) {
      Move { head, note, .. } = fresh.remove(found)
      revisions[at] = Revision { entry: moves[at], head, note }
    } else {
      revisions[at].head = 0
    }
  }

  revisions + fresh.map(move => Revision { ..unrevised(move), is_added: true })
}

// These only take animals from one of the farm's groups to another.
pub fn is_adjustable(move: Move) -> Bool {
  move.change is :move_up(_) | :move_back(_) | :shift(_) | :split(_)
}

// Takes each day's shortfalls off that day's moves. A group that's still short is left so, for the
// ledger to refuse. `cause` ends the sentence that's added to a smaller move's note.
pub fn trimmed(take revisions: List<Revision>, first_day: Day, cause: Str) -> List<Revision> {
  var counts = Map<Group, Int>()
  var by_day = List.filled(closing_day + 1, List<Int>())
  for at, revision in revisions { by_day[revision.entry.day].push(at) }

  for day, positions in by_day {
    for at in positions {
      count_in(edit counts, revisions[at].entry, revisions[at].head)
    }

    if day < first_day { continue }
    while positions.last_where(at => spare_head(revisions[at], counts) > 0) is some(at) {
      cut = spare_head(revisions[at], counts)
      edit revision = revisions[at]
      revision.head -= cut
      revision.note = with_cause(revision.entry, cause)
      count_in(edit counts, revision.entry, -cut)
    }
  }

  revisions
}

// How much of its group's shortfall the entry can give up.
fn spare_head(revision: Revision, counts: Map<Group, Int>) -> Int {
  if not is_adjustable(revision.entry) { return 0 }
  min(revision.head, -(counts.get(revision.entry.group) else 0))
}

fn count_in(edit counts: Map<Group, Int>, move: Move, head: Int) {
  if move.source() is some(group) { counts.get_or_insert(group, 0) -= head }
  if move.destination() is some(group) { counts.get_or_insert(group, 0) += head }
}

fn with_cause(move: Move, cause: Str) -> Text {
  remark = "Was {move.head}, before {cause}."
  last = move.note.bytes.last() else return remark
  if last is '.' | '!' | '?' { "{move.note} {remark}" } else { "{move.note}. {remark}" }
}

// A shortfall that goes round a day's trip comes back to where it began, and goes round again. So
// the trip would lose far more animals than are missing.
pub fn cuts_a_round_trip(revisions: [Revision]) -> Bool {
  var legs = revisions.filter(it => is_adjustable(it.entry) and it.is_change()).map(it => it.entry)
  loop {
    reached = Set.of(legs.map(leg => (leg.day, leg.destination())))
    fed = legs.filter(leg => reached.has((leg.day, leg.source())))
    if fed.size == legs.size { return not legs.is_empty() }
    legs = fed
  }
}
