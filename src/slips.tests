// Slips of the hand, made at every place in a file. None may change the other side, and the review
// list has to point them out.
import random
import ./rehearsal { Ship, sheet }
import ./review
import ./survey { Survey }

fn Ship.review_items(self) -> List<review.Item> { review.items(Survey.of(@memory, @files)) }

test "the order of the table's rows changes nothing" (seed: u32) {
  var ship = Ship.sample(), rng = random.new(Int(seed))
  var rows = "MV Emma,,,\n# horn,10.0.0.5,bridge,\n{ship.text(sheet)}".lines().map(row => copy row)
  rng.shuffle(edit rows)
  ship.write(sheet, rows.join("\n"))
  ship.expect_no_change()

  header = rows.find("name,address,deck,maker") else panic("it was only moved")
  misplaced = rows[..header].count(row => row.contains("10.") and not row.starts_with("#"))
  expect ship.review_items().count(item => item.headline.starts_with("Not understood")) == misplaced
}
