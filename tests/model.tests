// Compares the package, as a user imports it, with a slow reading of the spec that shares no code
// with it. Here `rows[recipient][item]` is a value.

import envyfree { Division, Envy, Item, Report, Unfair, Valuation }
import random

import ../helpers { valuation_of }

pub type Rows = List<List<Int>>
pub type Bundles = List<List<Size>>

pub fn worth(values: [Int], bundle: [Size]) -> Int { bundle.sum(item => values[item]) }

fn envies(rows: Rows, bundles: Bundles, viewer: Int, holder: Int) -> Bool {
  worth(rows[viewer], bundles[holder]) > worth(rows[viewer], bundles[viewer])
}

// Tries setting aside each item, and prefers the one that leaves the least.
pub fn plain_envy(rows: Rows, bundles: Bundles, viewer: Int, holder: Int) -> Envy {
  if not envies(rows, bundles, viewer, holder) { return :no_envy }
  values = rows[viewer]
  envied = bundles[holder]
  item = envied.min_by(aside => worth(values, envied.filter(each => each != aside)))
    else panic("an empty bundle was envied")
  left = worth(values, envied.filter(each => each != item))
  if left > worth(values, bundles[viewer]) { :beyond(item) } else { :up_to(item) }
}

pub fn everyone(rows: Rows) -> List<Int> { List.filled_by(rows.size, recipient => recipient) }

// Lists each viewer and holder whose envy outlasts every item, by viewer and then by holder.
pub fn unfair_pairs(rows: Rows, bundles: Bundles) -> List<(Int, Int)> {
  everyone(rows).flat_map(viewer => {
    everyone(rows)
      .filter(holder => plain_envy(rows, bundles, viewer, holder) is :beyond(_))
      .map(holder => (viewer, holder))
  })
}

fn plain_is_fair(rows: Rows, bundles: Bundles) -> Bool { unfair_pairs(rows, bundles).is_empty() }

// Keeps dropping whoever envies none of the rest. Only a loop can leave anyone in.
pub fn has_loop(rows: Rows, bundles: Bundles) -> Bool {
  var left = everyone(rows)
  for _ in rows {
    left = left.filter(viewer => left.any(holder => envies(rows, bundles, viewer, holder)))
  }

  not left.is_empty()
}

fn plain_turns(rows: Rows) -> Bundles {
  var bundles = List.filled(rows.size, List<Size>())
  var left = List.filled_by(rows[0].size, item => Size(item))
  for turn in 0..rows[0].size {
    picker = turn % rows.size
    at = left.find_max_by(item => rows[picker][item]) else panic("an item is left for each turn")
    bundles[picker].push(left.remove(at))
  }

  bundles
}

fn expect_true_report(rows: Rows, report: Report) {
  for viewer in everyone(rows) {
    for holder in everyone(rows) {
      view = report.views[viewer][holder]
      expect view.worth == worth(rows[viewer], report.bundles[holder])
      expect view.envy == plain_envy(rows, report.bundles, viewer, holder)
    }
  }

  expect report.is_fair() == plain_is_fair(rows, report.bundles)
}

pub fn expect_promises(rows: Rows, division: Division) {
  bundles = copy division.bundles()
  given = bundles.flat_map(bundle => bundle).sorted()
  expect given == List.filled_by(division.valuation.items.size, item => Size(item))
  expect plain_is_fair(rows, bundles) and not has_loop(rows, bundles)
  expect_true_report(rows, division.report())
}

// Adds the items that the division doesn't have yet, and checks who gets each. Returns how many of
// them set off a trade.
pub fn add_the_rest(rows: Rows, edit division: Division) -> Int {
  var trades = 0
  for item in division.valuation.items.size..rows[0].size {
    var given = copy division.bundles()
    receiver = everyone(rows)
        .filter(holder => not everyone(rows).any(viewer => envies(rows, given, viewer, holder)))
        .max_by(holder => rows[holder][item])
      else panic("everyone is envied")
    given[receiver].push(Size(item))

    division.add(Item { name: "item {item}", values: rows.map(row => row[item]) })
    traded = copy division.bundles()
    expect traded.sorted() == given.sorted()
    expect (traded != given) == has_loop(rows, given)
    expect rows.size == everyone(rows).count(each => {
      traded[each] == given[each]
        or worth(rows[each], traded[each]) > worth(rows[each], given[each])
    })

    expect_promises(rows, division)
    if traded != given { trades += 1 }
  }

  trades
}

pub fn first_items(rows: Rows, count: Int) -> Rows { rows.map(row => copy row[..count]) }

// Checks both methods, and that items can be added after the first `picked` were picked by turns.
fn expect_both_methods(rows: Rows, picked: Int) -> Int {
  var by_turns = Division.by_turns(valuation_of(first_items(rows, picked)))
  expect by_turns.bundles() == plain_turns(first_items(rows, picked))
  expect_promises(rows, by_turns)
  _ = add_the_rest(rows, edit by_turns)

  var one_by_one = Division.by_envy_cycles(valuation_of(first_items(rows, 0)))
  trades = add_the_rest(rows, edit one_by_one)
  expect Division.by_envy_cycles(valuation_of(rows)).bundles() == one_by_one.bundles()
  trades
}

// A low ceiling makes many ties and zeros.
pub fn random_rows(edit rng: random.Rng) -> Rows {
  recipients = 1 + rng.below(7)
  items = rng.below(20)
  ceiling = [2, 4, 100, 1_000_000][rng.below(4)]
  List.filled_by(recipients, _ => List.filled_by(items, _ => Int(rng.below(ceiling))))
}

pub fn random_bundles(edit rng: random.Rng, recipients: Size, items: Size) -> Bundles {
  var bundles = List.filled(recipients, List<Size>())
  for item in reverse 0..items { bundles[rng.below(recipients)].push(Size(item)) }

  bundles
}

test "both methods follow the spec on random values" (seed: u64) {
  var rng = random.new(seed)
  rows = random_rows(edit rng)
  _ = expect_both_methods(rows, rng.below(rows[0].size + 1))
}

test "both methods follow the spec for all values of 0 to 2, with three recipients and items" {
  set_time_limit(120s)
  var trades = 0
  for code in 0..3.pow(9) {
    rows = List.filled_by(3, row => List.filled_by(3, item => code / 3.pow(row * 3 + item) % 3))
    trades += expect_both_methods(rows, 3)
  }

  expect trades > 0
}

test "an audit follows the spec on any division, and only a fair one can be carried on" (
  seed: u64,
) {
  var rng = random.new(seed)
  rows = random_rows(edit rng)
  count = rng.below(rows[0].size + 1)
  bundles = random_bundles(edit rng, rows.size, count)

  valuation = valuation_of(first_items(rows, count))
  expect_true_report(rows, Report.audit(valuation, bundles))
  if plain_is_fair(rows, bundles) {
    var division = Division.from_bundles(valuation, bundles)
    expect (division.bundles() != bundles) == has_loop(rows, bundles)
    expect_promises(rows, division)
    _ = add_the_rest(rows, edit division)
  } else {
    expect Division.from_bundles(valuation, bundles) fails Unfair { viewer, holder }
      and (viewer, holder) == unfair_pairs(rows, bundles)[0]
  }
}

test "the largest values are divided without overflow" {
  most = Int.max_value()
  items = List.filled(6, Item { name: "gem", values: [most, most] })
  valuation = Valuation.new(["Ann", "Bo"], items)
  for division in [Division.by_turns(valuation), Division.by_envy_cycles(valuation)] {
    expect division.bundles() == [[0, 2, 4], [1, 3, 5]]
    expect division.report().views[0][1].worth == 3 * i128(most)
  }
}
