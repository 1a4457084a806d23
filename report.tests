import ./tests/helpers/estates { unnamed_estate }

test "the table has every bundle's worth to every recipient" {
  report = Report.audit(unnamed_estate([[8, 4], [3, 5], [1, 6]]), [[0], [1, 2]])
  expect report.views.map(row => row.map(view => view.worth)) == [[8, 4], [4, 11]]
  expect report.views.all(row => row.all(view => view.envy == :no_envy))
  expect report.is_fair()
}

test "an equal bundle isn't envied" {
  report = Report.audit(unnamed_estate([[2, 0], [1, 0], [1, 0]]), [[0], [1, 2]])
  expect report.views[0][1].envy == :no_envy and report.views[1][0].envy == :no_envy
}

test "envy names the best item by the envier's values, not the holder's" {
  report = Report.audit(unnamed_estate([[3, 0], [3, 9], [9, 1]]), [[0], [1, 2]])
  expect report.views[0][1] == View { worth: 12, envy: :up_to(2) }
  expect report.is_fair()
}

test "envy that outlasts the best item by one point makes the division unfair" {
  report = Report.audit(unnamed_estate([[3, 0], [4, 9], [9, 1]]), [[0], [1, 2]])
  expect report.views[0][1] == View { worth: 13, envy: :beyond(2) }
  expect not report.is_fair()
}

test "of equally good items, the first in the bundle is named" {
  report = Report.audit(unnamed_estate([[5, 1], [5, 1], [5, 1]]), [[1], [2, 0]])
  expect report.views[0][1].envy == :up_to(2)
}

test "a bundle may be worth more than an Int holds" {
  most = Int.max_value()
  report = Report.audit(unnamed_estate([[most, 0], [most, 0], [most, 0]]), [[], [0, 1, 2]])
  expect report.views[0][1] == View { worth: 3 * i128(most), envy: :beyond(0) }
}

test "bundles that aren't a division get no report" {
  expect Report.audit(unnamed_estate([[1, 2], [2, 1]]), [[0], []]) fails :given_to_nobody(1)
}
