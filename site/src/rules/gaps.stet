// How the farmer's count differs from the books, in each class and by place.
import ./counts { Card }
import ./herd { Class }
import ./paddock { difference }
import ./season { Season }
import ./suspects { Suspect }

// How many more the farmer counted than the books have, for each of `Class.all`. A class that
// hasn't been counted has a total of 0. `away` is for those at the grazier's, and is none if that
// figure hasn't been entered.
pub type Gaps { totals: List<Int>, away: List<Int?> }

// `cards` are those that the season closes with.
pub fn Gaps.of(season: Season, cards: [Card]) -> Gaps {
  Gaps {
    totals: Class.all.map(class => difference(season.ledger, season.count, class) else 0),
    away: Class.all.map(class => (try season.count.get(class, :away)) - head_away(cards, class)),
  }
}

pub fn head_away(cards: [Card], class: Class) -> Int {
  cards.filter(it => it.group.class == class and it.group.place == :away).sum(it => it.head)
}

pub fn Gaps.total(self, class: Class) -> Int { @totals[Int(class)] }

// The gaps that would be left if the suspects were counted in their own classes. Animals that were
// put in the wrong class were still counted where they are.
pub fn Gaps.after(self, suspects: [Suspect]) -> Gaps {
  var away = copy @away
  for suspect in suspects.filter(it => it.card.group.place == :away) {
    if edit away[Int(suspect.card.group.class)] is some(gap) { gap += suspect.head }
    class = suspect.counted_as else continue
    if edit away[Int(class)] is some(gap) { gap -= suspect.head }
  }

  Gaps { totals: @totals_after(suspects), away }
}

fn Gaps.totals_after(self, suspects: [Suspect]) -> List<Int> {
  var totals = copy @totals
  for suspect in suspects {
    totals[Int(suspect.card.group.class)] += suspect.head
    if suspect.counted_as is some(class) { totals[Int(class)] -= suspect.head }
  }

  totals
}

// How well the classes' totals match. `size` is how far they're out, all told.
pub data Score { size: Int, classes_agreeing: Int }

fn score_of(totals: [Int]) -> Score {
  var size = 0, classes_agreeing = 0
  for gap in totals {
    if gap == 0 { classes_agreeing += 1 } else { size += gap.abs() }
  }

  Score { size, classes_agreeing }
}

pub fn Gaps.score(self) -> Score { score_of(@totals) }

// This runs for each pair of suspects, so it does none of `after`'s work on places.
pub fn Gaps.score_after(self, suspects: [Suspect]) -> Score { score_of(@totals_after(suspects)) }

// How far the two places are out, beyond what their classes' totals are.
pub fn Gaps.misplaced(self) -> Int {
  Class.all.sum(class => {
    total = @total(class)
    away = @away[Int(class)] else return 0
    away.abs() + (total - away).abs() - total.abs()
  })
}
