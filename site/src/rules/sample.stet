// A made-up farm's season, which the page opens with.
import ./calendar { Calendar }
import ./farm { Farm }
import ./herd { Group }
import ./ledger { Ledger }
import ./moves { Change, Day, Head, Move }
import ./paddock { PaddockCount }
import ./season { Season }

const yellow_tags = Group { name: "Yellow tags", class: :calves, place: :away }
const autumn_born = Group { name: "Autumn born", class: :calves }
const keeper_bulls = Group { name: "Keeper bulls", class: :calves, sex: :male }
const green_tags = Group { name: "Green tags", class: :yearlings, place: :away }
const blue_tags = Group { name: "Blue tags", class: :heifers }
const milkers = Group { name: "Milkers", class: :cows }
const carryovers = Group { name: "Carryovers", class: :cows, place: :away }
const jerseys = Group { name: "Jersey bulls", class: :bulls, sex: :male }
const red_tags = Group { name: "Red tags", class: :calves, standing: :new }
const bobbies = Group { name: "Bobby calves", class: :calves, sex: :male, standing: :new }
const herefords = Group { name: "Herefords", class: :bulls, sex: :male, standing: :new }

fn entry(day: Day, head: Head, group: Group, change: Change, note: Str = "") -> Move {
  Move { day, head, group, change, note }
}

fn sample_moves() -> List<Move> {
  [
    entry(0, 72, yellow_tags, :arrive(:opening)),
    entry(0, 14, autumn_born, :arrive(:opening)),
    entry(0, 6, keeper_bulls, :arrive(:opening)),
    entry(0, 68, green_tags, :arrive(:opening)),
    entry(0, 64, blue_tags, :arrive(:opening)),
    entry(0, 286, milkers, :arrive(:opening)),
    entry(0, 12, carryovers, :arrive(:opening)),
    entry(0, 4, jerseys, :arrive(:opening)),
    entry(30, 72, yellow_tags, :move_up(:yearlings)),
    entry(30, 6, keeper_bulls, :move_up(:yearlings)),
    entry(30, 68, green_tags, :move_up(:heifers)),
    entry(49, 64, blue_tags, :move_up(:cows), note: "Joined the herd for calving"),
    entry(68, 46, red_tags, :arrive(:born)),
    entry(68, 120, bobbies, :arrive(:born)),
    entry(75, 3, milkers, :leave(:died), note: "Milk fever"),
    entry(78, 104, bobbies, :leave(:sold)),
    entry(89, 32, red_tags, :arrive(:born)),
    entry(89, 96, bobbies, :arrive(:born)),
    entry(99, 101, bobbies, :leave(:sold)),
    entry(101, 2, red_tags, :leave(:died), note: "Scours"),
    entry(110, 41, bobbies, :arrive(:born)),
    entry(120, 52, bobbies, :leave(:sold)),
    entry(141, 5, herefords, :arrive(:bought), note: "For mating"),
    entry(228, 5, herefords, :leave(:sold)),
    entry(264, 38, milkers, :split("Empties"), note: "After pregnancy testing"),
    entry(290, 29, Group { ..milkers, name: "Empties" }, :leave(:sold), note: "Morrinsville sale"),
    entry(325, 21, milkers, :leave(:sold), note: "Culls"),
    entry(334, 76, red_tags, :shift(:away), note: "To the grazier at Taupō"),
    entry(334, 68, Group { ..green_tags, class: :heifers, standing: :moved_up }, :shift(:home)),
  ]
}

// The farmer's count differs in three ways. The autumn calves were never moved up in the books,
// nobody counted the carryovers at the grazier's, and one cow has really gone.
fn sample_count() -> PaddockCount {
  var count = PaddockCount {}
  count.set(:calves, :home, 0)
  count.set(:calves, :away, 76)
  count.set(:yearlings, :home, 20)
  count.set(:yearlings, :away, 72)
  count.set(:heifers, :home, 68)
  count.set(:cows, :home, 296)
  count.set(:bulls, :home, 4)
  count
}

pub fn sample_farm() -> Farm {
  ledger = Ledger.of(sample_moves()) catch _ { panic("the sample keeps the rules") }
  season = Season { calendar: Calendar { year: 2025 }, ledger, count: sample_count() }
  Farm { name: "Tōtara Flats", seasons: [season], is_sample: true }
}
