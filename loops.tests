// A table in which there's just the envy that's listed, as pairs of an envier and a holder.
fn with_envy(size: Size, pairs: [(Int, Int)]) -> List<List<i128>> {
  List.filled_by(
    size,
    holder => List.filled_by(size, viewer => i128(Int(pairs.has((viewer, holder))))),
  )
}

test "envy that leads nowhere is no loop" {
  expect find_loop(with_envy(1, [])) is none
  expect find_loop(with_envy(4, [(1, 0), (2, 0), (3, 1), (3, 2)])) is none
}

test "a loop lists each recipient after the one they envy" {
  expect find_loop(with_envy(2, [(0, 1), (1, 0)])) == [0, 1]
  expect find_loop(with_envy(3, [(0, 1), (1, 2), (2, 0)])) == [0, 2, 1]
}

test "a loop is found past a dead end, and leaves out the path that led to it" {
  expect find_loop(with_envy(5, [(1, 0), (2, 0), (3, 2), (4, 3), (3, 4)])) == [3, 4]
}

test "a loop is found even though someone is unenvied" {
  expect find_loop(with_envy(3, [(1, 2), (2, 1)])) == [1, 2]
}

test "of two loops through one recipient, the one with their first envier is found" {
  expect find_loop(with_envy(3, [(0, 2), (2, 0), (0, 1), (1, 0)])) == [0, 1]
}
