// Checks what the package does against the plain reading of the rules.

import envyfree { Division, Offer, Report, Step, Taking, Valuation }

import ./plain {
  Bundles, envies, everyone, exchanged, has_loop, plain_envy, plain_is_fair, plain_offers, worth,
}

pub fn expect_true_report(valuation: Valuation, report: Report) {
  for viewer in everyone(valuation) {
    for holder in everyone(valuation) {
      view = report.views[viewer][holder]
      expect view.worth == worth(valuation, viewer, report.bundles[holder])
      expect view.envy == plain_envy(valuation, report.bundles, viewer, holder)
    }
  }

  expect report.is_fair() == plain_is_fair(valuation, report.bundles)
}

pub fn expect_promises(valuation: Valuation, division: Division) {
  bundles = copy division.bundles()
  given = bundles.flat_map(bundle => bundle).sorted()
  expect given == List.filled_by(division.valuation.items.size, item => Size(item))
  expect plain_is_fair(valuation, bundles) and not has_loop(valuation, bundles)
  expect_true_report(valuation, division.report())
}

// Adds the items that the division doesn't have yet, and checks who gets each. Returns how many of
// them set off a trade.
pub fn add_the_rest(valuation: Valuation, edit division: Division) -> Int {
  var trades = 0
  for item in division.valuation.items.size..valuation.items.size {
    var given = copy division.bundles()
    receiver = everyone(valuation)
        .filter(
          holder => not everyone(valuation).any(viewer => envies(valuation, given, viewer, holder))
        )
        .max_by(holder => valuation.items[item].values[holder])
      else panic("everyone is envied")
    given[receiver].push(Size(item))

    division.add(valuation.items[item])
    traded = copy division.bundles()
    expect traded.sorted() == given.sorted()
    expect (traded != given) == has_loop(valuation, given)
    expect valuation.recipients.size == everyone(valuation).count(each => {
      traded[each] == given[each]
        or worth(valuation, each, traded[each]) > worth(valuation, each, given[each])
    })

    expect_promises(valuation, division)
    if traded != given { trades += 1 }
  }

  trades
}

// Carries out a trade, which has to go round one loop of envy, with its takers listed in order.
pub fn traded(valuation: Valuation, bundles: Bundles, takings: [Taking]) -> Bundles {
  var after = copy bundles
  var circle = List<Size>(), next = takings[0].taker
  for _ in takings {
    taking = takings.first_where(each => each.taker == next) else panic("the loop is broken")
    gain = worth(valuation, next, bundles[taking.from]) - worth(valuation, next, bundles[next])
    expect taking.gain == gain and gain > 0
    after[next] = bundles[taking.from]
    circle.push(next)
    next = taking.from
  }

  expect next == circle[0] and takings.map(taking => taking.taker) == circle.sorted()
  after
}

// Improves the division, and replays its steps beside the ones that the rules call for.
pub fn expect_improved(valuation: Valuation, edit division: Division) -> List<Step> {
  var bundles = copy division.bundles(), at = 0
  steps = division.improve().steps
  loop {
    offers = plain_offers(valuation, bundles)
    expect Report.audit(division.valuation, bundles).exchanges().offers == offers
    Offer { exchange, .. } = offers.first_where(offer => offer.block is none) else break
    expect steps[at] == :exchange(exchange)
    at += 1
    bundles = exchanged(bundles, exchange.item, exchange.receiver, exchange.in_return)

    // Loops are traded just as they are in a division made by hand.
    untangled = Division.from_bundles(division.valuation, bundles)
    while has_loop(valuation, bundles) {
      :trade(takings) = steps[at] else panic("a loop was left")
      at += 1
      bundles = traded(valuation, bundles, takings)
    }

    expect bundles == untangled.bundles()
  }

  expect at == steps.size and division.bundles() == bundles
  expect_promises(valuation, division)
  steps
}
