fn lamp(take values: List<Int>) -> Item { Item { name: "lamp", values } }

test "items may be worth nothing, share a name, or be absent" {
  expect Valuation.new(["Ann", "Bo"], [lamp([0, 0]), lamp([3, 1])]).items.size == 2
  expect Valuation.new(["Ann"], []).items.is_empty()
}

test "values that make no sense are refused, and the refusal says where" {
  expect Valuation.new([], []) fails :no_recipients
  expect Valuation.new(["Ann", "Bo"], [lamp([1, 2]), lamp([1])]) fails :wrong_count(1, 2, 1)
  expect Valuation.new(["Ann", "Bo"], [lamp([1, 2, 3])]) fails :wrong_count(0, 2, 3)
  expect Valuation.new(["Ann", "Bo"], [lamp([1, -1])]) fails :negative(0, 1)
}

test "of several faults, the first is named" {
  expect Valuation.new(["Ann", "Bo"], [lamp([-1, -2]), lamp([1])]) fails :negative(0, 0)
  expect Valuation.new(["Ann", "Bo"], [lamp([-1]), lamp([1, -2])]) fails :wrong_count(0, 2, 1)
}

test "a refused item isn't listed" {
  var valuation = Valuation.new(["Ann", "Bo"], [lamp([1, 2])])
  expect valuation.add(lamp([-1, 2])) fails :negative(1, 0)
  valuation.add(lamp([3, 4]))
  expect valuation.items == [lamp([1, 2]), lamp([3, 4])]
}

test "a refusal reads as a sentence" {
  expect "{InvalidValues.no_recipients}" == "there has to be at least one recipient"
  expect "{InvalidValues.negative(4, 1)}" == "item 4 has a negative value for recipient 1"
  expect "{InvalidValues.wrong_count(4, 3, 2)}"
    == "item 4 needs one value for each recipient, which is 3, but has 2"
}
