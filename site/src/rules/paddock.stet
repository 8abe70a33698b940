// What the farmer counted at the season's end.
import json { Json }
import ./counts { class_count }
import ./herd { Class, Place }
import ./ledger { Ledger }
import ./moves { closing_day }
import ./statement { closing }

pub type Counted = Int where 0 <= it <= 999_999, "Enter a whole number from 0 to 999,999."

// A class is left out of a map until a figure has been entered for it.
pub data PaddockCount { home: Map<Class, Counted> = Map(), away: Map<Class, Counted> = Map() }
pub PaddockCount is Json

pub fn PaddockCount.get(self, class: Class, place: Place) -> Counted? {
  if place == :home { @home.get(class) } else { @away.get(class) }
}

pub fn PaddockCount.set(edit self, class: Class, place: Place, head: Counted?) {
  claim every any_class: Class {
    every any_place: Place {
      @get(any_class, any_place)
        == if any_class == class and any_place == place {
          head
        } else {
          (old self).get(any_class, any_place)
        }
    }
  }

  edit figures = if place == :home { @home } else { @away }
  if head is some(counted) { figures[class] = counted } else { _ = figures.swap_remove(class) }
}

// A blank counts as zero once the class's other figure has been entered.
pub fn PaddockCount.total(self, class: Class) -> Int? {
  claim (result is none) == every place: Place { @get(class, place) is none }
  claim (result else 0) == Place.all.sum(place => Int(@get(class, place) else 0))

  if not @home.has(class) and not @away.has(class) { return none }
  (@home.get(class) else 0) + (@away.get(class) else 0)
}

// How many more the farmer counted than the books close with, or none if the class isn't counted.
pub fn difference(ledger: Ledger, count: PaddockCount, class: Class) -> Int? {
  claim (result is none) == (count.total(class) is none)
  claim if result is some(gap) {
    count.total(class) == class_count(ledger.moves, class, closing_day) + gap
  }

  (try count.total(class)) - closing(ledger, class)
}

pub type Verdict = agrees | differs(classes: Int) | uncounted(classes: Int)

pub fn verdict(ledger: Ledger, count: PaddockCount) -> Verdict {
  // Differences that cancel out across the herd don't pass for agreement, and nor does a blank.
  claim (result is :agrees) == every class: Class {
    count.total(class) == class_count(ledger.moves, class, closing_day)
  }

  var differing = 0, uncounted = 0
  for at, class in Class.all {
    invariant (differing + uncounted == 0) == every done in Class.all[..at] {
      count.total(done) == class_count(ledger.moves, done, closing_day)
    }

    match difference(ledger, count, class) {
      none => uncounted += 1
      some(gap) => if gap != 0 { differing += 1 }
    }
  }

  if differing > 0 {
    :differs(differing)
  } else if uncounted > 0 {
    :uncounted(uncounted)
  } else {
    :agrees
  }
}
