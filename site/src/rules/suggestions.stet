// Looks for misclassified groups that would explain how the farmer's count differs from the books.
// It takes the best fit, sets that aside, and looks again, so no two suggestions share a group.
import ./counts { Card }
import ./held_back { HeldBack, held_back_in }
import ./herd { Class, Group }
import ./moves { closing_day }
import ./paddock { PaddockCount, difference }
import ./season { Season }
import ./suspects { Suspect, corrected_count, lookalikes }

// How many more the farmer counted than the books have, for each of `Class.all`.
type Gaps = List<Int>

// The same for those away grazing. It's none for a class if its grazier's figure hasn't been
// entered.
type AwayGaps = List<Int?>

// One suspect, or several that only fit the differences together.
pub type Suggestion = List<Suspect>

// `unexplained` is what would still differ if every suggestion were right.
pub data Review { suggestions: List<Suggestion>, unexplained: List<Int> }

pub fn review(season: Season, take ruled_out: List<Group>) -> Review {
  cards = season.ledger.cards(closing_day)
  held_back = held_back_in(season.ledger.moves)
  var count = season.count
  var away_gaps: AwayGaps =
    Class.all.map(class => (try season.count.get(class, :away)) - head_away(cards, class))
  var suggestions = List<Suggestion>()
  loop {
    gaps = Class.all.map(class => difference(season.ledger, count, class) else 0)
    suspects = whole_groups(cards, count, held_back).filter(it => not ruled_out.has(it.card.group))
    best = best_fit(suspects, gaps, away_gaps, count)
      else return Review { suggestions, unexplained: gaps }
    count = corrected_count(best, count) else return Review { suggestions, unexplained: gaps }
    away_gaps = away_gaps_after(best, away_gaps)
    ruled_out += best.map(suspect => suspect.card.group)
    suggestions.push(best)
  }
}

// Each way that a whole card could have been miscounted, among the classes that have been counted.
fn whole_groups(cards: [Card], count: PaddockCount, held_back: HeldBack) -> List<Suspect> {
  var suspects = List<Suspect>()
  for card in cards {
    if count.total(card.group.class) is none { continue }
    whole = Suspect {
      card,
      head: card.head,
      counted_as: none,
      is_due: held_back.is_due(card.group, closing_day),
      is_held_back: held_back.has(card.group, closing_day),
    }

    if may_be_left_out(card, cards, count) { suspects.push(whole) }
    for class in lookalikes(card.group) {
      if count.total(class) is not none { suspects.push(Suspect { ..whole, counted_as: class }) }
    }
  }

  suspects
}

fn may_be_left_out(card: Card, cards: [Card], count: PaddockCount) -> Bool {
  class = card.group.class
  card.group.place == :away
    and head_away(cards, class) - (count.get(class, :away) else 0) >= card.head
}

fn head_away(cards: [Card], class: Class) -> Int {
  cards.filter(it => it.group.class == class and it.group.place == :away).sum(it => it.head)
}

// The likeliest fit gives way to one that explains the class totals as well as it does, and leaves
// less difference by place.
fn best_fit(
  suspects: [Suspect],
  gaps: Gaps,
  away_gaps: AwayGaps,
  count: PaddockCount,
) -> Suggestion? {
  if size_of(gaps) == 0 { return none }
  var wholes = combinations(suspects)
    .filter(it => fits(it, gaps) and corrected_count(it, copy count) is not none)
  var parts = partial_fits(suspects, gaps)
  to_match = gaps_after(try likeliest(wholes, parts, gaps), copy gaps)
  wholes.retain(it => explains_as_much(it, gaps, to_match))
  parts.retain(it => explains_as_much(it, gaps, to_match))

  least = try (wholes + parts).map(it => misplaced_after(it, gaps, away_gaps)).min()
  wholes.retain(it => misplaced_after(it, gaps, away_gaps) == least)
  parts.retain(it => misplaced_after(it, gaps, away_gaps) == least)
  likeliest(wholes, parts, gaps)
}

// Whole groups come before any part of one.
fn likeliest(wholes: [Suggestion], parts: [Suggestion], gaps: Gaps) -> Suggestion? {
  if wholes.is_empty() {
    return parts.min_by(it => (-it[0].head, it[0].doubt(), -it[0].card.head))
  }

  wholes.min_by(suggestion => {
    after = gaps_after(suggestion, copy gaps)
    (-settled(gaps, after), suggestion.size, suggestion.sum(it => it.doubt()), size_of(after))
  })
}

fn explains_as_much(suggestion: Suggestion, gaps: Gaps, to_match: Gaps) -> Bool {
  after = gaps_after(suggestion, copy gaps)
  settled(gaps, after) >= settled(gaps, to_match) and size_of(after) <= size_of(to_match)
}

// How far the two places would still be out, beyond what their classes' totals would.
fn misplaced_after(suggestion: Suggestion, gaps: Gaps, away_gaps: AwayGaps) -> Int {
  totals = gaps_after(suggestion, copy gaps)
  aways = away_gaps_after(suggestion, away_gaps)
  Class.all.sum(class => {
    total = totals[Int(class)]
    away = aways[Int(class)] else return 0
    away.abs() + (total - away).abs() - total.abs()
  })
}

// Slips in neighboring classes hide each other. If 60 calves and 58 yearlings are both a class
// behind, the yearlings are only out by 2. So the slips that share a cause are also tried together.
fn combinations(suspects: [Suspect]) -> List<Suggestion> {
  var found: List<Suggestion> = suspects.map(suspect => [suspect])
  never_moved_up = suspects.filter(it => it.is_usual() and it.counted_as is not none)
  for family in [never_moved_up, suspects.filter(it => it.is_old_habit())] {
    for at, first in family {
      for second in family[at + 1..] { found.push([first, second]) }
    }

    if family.size > 2 { found.push(family) }
  }

  found
}

// Almost any group would narrow a large gap, so only a usual slip is offered without an exact fit.
fn fits(suggestion: Suggestion, gaps: Gaps) -> Bool {
  after = gaps_after(suggestion, gaps)
  narrowed_by = size_of(gaps) - size_of(after)
  if narrowed_by <= 0 { return false }
  [only] = suggestion else return settled(gaps, after) >= 2
  classes_touched = if only.counted_as is none { 1 } else { 2 }
  settled(gaps, after) >= 1 or (only.is_usual() and narrowed_by == only.head * classes_touched)
}

// Part of a group, from a class that's short to one that's over.
fn partial_fits(suspects: [Suspect], gaps: Gaps) -> List<Suggestion> {
  parts = suspects.filter_map(suspect => {
    (short, over) = (-gaps[Int(suspect.card.group.class)], gaps[Int(try suspect.counted_as)])
    Suspect { ..suspect, head: min(suspect.head, min(short, over)) }
  })

  parts.filter(it => it.head > 0).map(it => [it])
}

fn gaps_after(suggestion: Suggestion, take gaps: Gaps) -> Gaps {
  for suspect in suggestion {
    gaps[Int(suspect.card.group.class)] += suspect.head
    if suspect.counted_as is some(class) { gaps[Int(class)] -= suspect.head }
  }

  gaps
}

// Animals that are put in the wrong class are still counted where they are.
fn away_gaps_after(suggestion: Suggestion, away_gaps: AwayGaps) -> AwayGaps {
  away = suggestion.filter(it => it.card.group.place == :away)
  after = gaps_after(away, away_gaps.map(gap => gap else 0))
  List.filled_by(after.size, at => away_gaps[at].map(_ => after[at]))
}

fn size_of(gaps: Gaps) -> Int { gaps.sum(gap => gap.abs()) }

// How many more classes agree than did before.
fn settled(before: Gaps, after: Gaps) -> Int {
  after.count(gap => gap == 0) - before.count(gap => gap == 0)
}
