import ./tests/helpers/estates { unnamed_estate }

fn check_three_items(bundles: [List<Size>]) {
  check_bundles(unnamed_estate([[1, 3], [2, 2], [3, 1]]), bundles)
}

test "bundles may be empty, and may list their items in any order" {
  expect check_three_items([[2, 0], [1]]) succeeds
  expect check_three_items([[], [0, 1, 2]]) succeeds
}

test "every item has to go to exactly one recipient" {
  expect check_three_items([[0], [2]]) fails :given_to_nobody(1)
  expect check_three_items([[0, 1], [1, 2]]) fails :given_twice(1)
  expect check_three_items([[0, 0, 1], [2]]) fails :given_twice(0)
  expect check_three_items([[0, 1], [2, 3]]) fails :unknown_item(3)
}

test "every recipient has to have a bundle" {
  expect check_three_items([[0, 1, 2]]) fails :wrong_bundle_count(2, 1)
  expect check_three_items([[0], [1], [2]]) fails :wrong_bundle_count(2, 3)
}

test "a refusal reads as a sentence" {
  expect "{InvalidBundles.unknown_item(7)}" == "there is no item 7"
  expect "{InvalidBundles.given_to_nobody(7)}" == "item 7 is given to nobody"
  expect "{InvalidBundles.given_twice(7)}" == "item 7 is given more than once"
  expect "{InvalidBundles.wrong_bundle_count(3, 2)}"
    == "there has to be one bundle for each recipient, which is 3, but there are 2"
}
