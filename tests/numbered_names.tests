// A name that ends in "#" and digits, as in "box #2", mustn't pass for a position.

import envyfree { Division }

import ./exchange_cases { estate }

test "numbered boxes" {
  var division =
    Division.by_turns(estate([("box #1", [3, 1]), ("box #2", [1, 4]), ("box #3", [2, 1])]))
  expect "{division.report()}".starts_with("Ann gets  box #1 #0, box #3 #2\nBo gets   box #2 #1\n")
  sold = division.withdraw(1)
  expect sold.item.name == "box #2" and sold.holder == 1
}
