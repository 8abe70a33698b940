// Looks for misclassified groups that would explain how the farmer's count differs from the books.
// It takes the best fit, sets that aside, and looks again, so no two suggestions share a group.
import ./counts { Card }
import ./gaps { Gaps, Score, head_away }
import ./held_back { HeldBack, held_back_in }
import ./herd { Class, Group }
import ./moves { closing_day }
import ./paddock { PaddockCount }
import ./season { Season }
import ./suspects { Suspect, corrected_count, lookalikes }

// One suspect, or several that only fit the differences together.
pub type Suggestion = List<Suspect>

// `unexplained` is what would still differ if every suggestion were right.
pub data Review { suggestions: List<Suggestion>, unexplained: List<Int> }

pub fn review(season: Season, take ruled_out: List<Group>) -> Review {
  cards = season.ledger.cards(closing_day)
  held_back = held_back_in(season.ledger.moves)
  var count = season.count, gaps = Gaps.of(season, cards), suggestions = List<Suggestion>()
  while gaps.score().size > 0 {
    suspects = whole_groups(cards, count, held_back).filter(it => not ruled_out.has(it.card.group))
    fits = whole_fits(suspects, gaps, count) + partial_fits(suspects, gaps)
    best = best_of(fits, gaps) else break
    count = corrected_count(best.suggestion, count) else break
    gaps = gaps.after(best.suggestion)
    ruled_out += best.suggestion.map(suspect => suspect.card.group)
    suggestions.push(best.suggestion)
  }

  Review { suggestions, unexplained: Class.all.map(class => gaps.total(class)) }
}

// A suggestion that could be made, with the score of the gaps that it would leave.
data Fit { suggestion: Suggestion, is_whole: Bool, left: Score }

// Of the fits that explain the class totals as well as the likeliest does, the one that leaves the
// least difference by place.
fn best_of(fits: [Fit], gaps: Gaps) -> Fit? {
  likeliest = try fits.min_by(fit => fit.rank())
  fits
    .filter(fit => fit.explains_as_much_as(likeliest))
    .min_by(fit => (gaps.after(fit.suggestion).misplaced(), fit.rank()))
}

// The lowest is the likeliest, going by the class totals alone. Whole groups come before any part
// of one.
fn Fit.rank(self) -> (Int, Int, Int, Int, Int) {
  doubt = @suggestion.sum(suspect => suspect.doubt())
  if @is_whole {
    (0, -@left.classes_agreeing, @suggestion.size, doubt, @left.size)
  } else {
    (1, -@suggestion[0].head, doubt, -@suggestion[0].card.head, 0)
  }
}

fn Fit.explains_as_much_as(self, other: Fit) -> Bool {
  @left.classes_agreeing >= other.left.classes_agreeing and @left.size <= other.left.size
}

// Each way that a whole card could have been miscounted, among the classes that have been counted.
fn whole_groups(cards: [Card], count: PaddockCount, held_back: HeldBack) -> List<Suspect> {
  var suspects = List<Suspect>()
  for card in cards {
    if count.total(card.group.class) is none { continue }
    whole = Suspect {
      card,
      head: card.head,
      counted_as: none,
      is_due: held_back.is_due(card.group, closing_day),
      is_held_back: held_back.has(card.group, closing_day),
    }

    if may_be_left_out(card, cards, count) { suspects.push(whole) }
    for class in lookalikes(card.group) {
      if count.total(class) is not none { suspects.push(Suspect { ..whole, counted_as: class }) }
    }
  }

  suspects
}

fn may_be_left_out(card: Card, cards: [Card], count: PaddockCount) -> Bool {
  class = card.group.class
  card.group.place == :away
    and head_away(cards, class) - (count.get(class, :away) else 0) >= card.head
}

fn whole_fits(suspects: [Suspect], gaps: Gaps, count: PaddockCount) -> List<Fit> {
  now = gaps.score()
  combinations(suspects).filter_map(suggestion => {
    left = gaps.score_after(suggestion)
    if not is_close_enough(suggestion, now, left) { return none }
    if corrected_count(suggestion, copy count) is none { return none }
    Fit { suggestion, is_whole: true, left }
  })
}

// Slips in neighboring classes hide each other. If 60 calves and 58 yearlings are both a class
// behind, the yearlings are only out by 2. So the slips that share a cause are also tried together.
fn combinations(suspects: [Suspect]) -> List<Suggestion> {
  var found: List<Suggestion> = suspects.map(suspect => [suspect])
  never_moved_up = suspects.filter(it => it.is_usual() and it.counted_as is not none)
  for family in [never_moved_up, suspects.filter(it => it.is_old_habit())] {
    for at, first in family {
      for second in family[at + 1..] { found.push([first, second]) }
    }

    if family.size > 2 { found.push(family) }
  }

  found
}

// Almost any group would narrow a large gap, so only a usual slip is offered without an exact fit.
fn is_close_enough(suggestion: Suggestion, now: Score, left: Score) -> Bool {
  narrowed_by = now.size - left.size
  if narrowed_by <= 0 { return false }
  more_agreeing = left.classes_agreeing - now.classes_agreeing
  [only] = suggestion else return more_agreeing >= 2
  classes_touched = if only.counted_as is none { 1 } else { 2 }
  more_agreeing >= 1 or (only.is_usual() and narrowed_by == only.head * classes_touched)
}

// Part of a group, from a class that's short to one that's over.
fn partial_fits(suspects: [Suspect], gaps: Gaps) -> List<Fit> {
  suspects.filter_map(suspect => {
    (short, over) = (-gaps.total(suspect.card.group.class), gaps.total(try suspect.counted_as))
    head = min(suspect.head, min(short, over))
    if head <= 0 { return none }
    suggestion: Suggestion = [Suspect { ..suspect, head }]
    Fit { left: gaps.score_after(suggestion), suggestion, is_whole: false }
  })
}
