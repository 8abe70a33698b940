// Each check refuses something that the other lets through.
import ./edits { Edit }
import ./fixtures { entry, farm_by_season, stock }
import ./herd { Group }
import ./moves { Move }

const bulls = Group { name: "Jerseys", class: :bulls, sex: :male }
const four = stock(4, bulls)
const death = entry(10, 1, bulls, :leave(:died))
const sale = entry(30, 4, bulls, :leave(:sold))

// What the two checks say of an edit to the season at that position.
fn objections(entries: List<List<Move>>, at: Int, change: Edit) -> (Refusal?, Refusal?) {
  seasons = farm_by_season(entries).seasons
  var edited = copy seasons
  edited[at].apply(change)
  (
    carry_objection(seasons[at + 1..], seasons[at].ledger, edited[at].ledger)?.refusal,
    true_herd_objection(seasons, edited.map(it => it.ledger))?.refusal,
  )
}

test "only carrying forward notices a cut in a later season's opening stock" {
  expect objections([[four], [four], [four, sale]], 1, :amend(four, stock(3, bulls)))
    == (some(:short(sale, 1)), none)
}

test "only the true herd notices a sale of an animal that died the season before" {
  expect objections([[four, death], [four]], 1, :record([sale])) == (none, some(:short(sale, 1)))
}

test "only the true herd notices that a season that's already short would be shorter" {
  expect objections([[four, death], [four, sale]], 0, :record([death]))
    == (none, some(:short(sale, 2)))
}
