// How the farmer's count differs from the books, in each class and by place.
import ./counts { Card }
import ./herd { Class, Group, Place }
import ./paddock { difference }
import ./season { Season }
import ./suspects { Suspect }

// How many more the farmer counted than the books have, in a class and among those of it that are
// away grazing. `away` is none if the grazier's figure hasn't been entered.
data Gap { total: Int, away: Int? }

// There's a gap for each of `Class.all`. A class that hasn't been counted has a total of 0.
pub type Gaps { by_class: List<Gap> }

// `cards` are those that the season closes with.
pub fn Gaps.of(season: Season, cards: [Card]) -> Gaps {
  Gaps {
    by_class: Class.all.map(class => Gap {
      total: difference(season.ledger, season.count, class) else 0,
      away: season.count.get(class, :away).map(counted => counted - head_away(cards, class)),
    }),
  }
}

pub fn head_away(cards: [Card], class: Class) -> Int {
  cards.filter(it => it.group.class == class and it.group.place == :away).sum(it => it.head)
}

pub fn Gaps.total(self, class: Class) -> Int { @by_class[Int(class)].total }

// The gaps that would be left if the suspects were counted in their own classes. Animals that were
// put in the wrong class were still counted where they are.
pub fn Gaps.after(self, suspects: [Suspect]) -> Gaps {
  var left = copy self
  for suspect in suspects {
    Group { class, place, .. } = suspect.card.group
    left.by_class[Int(class)].add(suspect.head, place)
    if suspect.counted_as is some(other) { left.by_class[Int(other)].add(-suspect.head, place) }
  }

  left
}

fn Gap.add(edit self, head: Int, place: Place) {
  @total += head
  if place == :away and @away is some(away) { @away = away + head }
}

// How far the classes' totals are out, all told.
pub fn Gaps.size(self) -> Int { @by_class.sum(gap => gap.total.abs()) }

pub fn Gaps.classes_agreeing(self) -> Int { @by_class.count(gap => gap.total == 0) }

// How far the two places are out, beyond what their classes' totals are.
pub fn Gaps.misplaced(self) -> Int {
  @by_class.sum(gap => {
    away = gap.away else return 0
    away.abs() + (gap.total - away).abs() - gap.total.abs()
  })
}
