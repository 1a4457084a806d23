// What it means for the steps of improving, or a withdrawal's trades, to be true. Like rules.stet,
// this is never compiled.

import ./exchange_rules { after_exchange, is_first_unblocked }
import ./improving { Step }
import ./rules { has_envy_loop, is_traded, worth_of }
import ./shares { Taking }
import ./valuation { Item }

// Each taker has the bundle that they took, and everyone else their own.
pub spec fn after_trade(bundles: [List<Size>], takings: [Taking]) -> List<List<Size>> {
  range_list(0, bundles.size).map(recipient => bundles.get(taken_from(takings, recipient)) else [])
}

pub spec fn taken_from(takings: [Taking], recipient: Int) -> Int {
  at = takings.find_where(taking => taking.taker == recipient) else return recipient
  takings[at].from
}

// There are takers, in the order that the recipients are listed, and each gains what's stated.
pub spec fn are_true_takings(items: [Item], bundles: [List<Size>], takings: [Taking]) -> Bool {
  takings.size > 0
    and (every later in 0..takings.size {
      every earlier in 0..later { takings[earlier].taker < takings[later].taker }
    })
    and every taking in takings { is_true_taking(items, bundles, taking) }
}

pub spec fn is_true_taking(items: [Item], bundles: [List<Size>], taking: Taking) -> Bool {
  Taking { taker, from, gain } = taking
  taker < bundles.size
    and from < bundles.size
    and gain == worth_of(items, taker, bundles[from]) - worth_of(items, taker, bundles[taker])
    and gain > 0
}

pub spec fn is_true_trade(items: [Item], bundles: [List<Size>], takings: [Taking]) -> Bool {
  are_true_takings(items, bundles, takings)
    and is_traded(items, bundles, after_trade(bundles, takings))
}

// A list of loops is judged as the steps that trade them.
pub spec fn as_steps(loops: [List<Taking>]) -> List<Step> {
  loops.map(takings => Step.trade(takings))
}

pub spec fn after_step(bundles: [List<Size>], step: Step) -> List<List<Size>> {
  match step {
    :exchange(exchange) => after_exchange(bundles, exchange)
    :trade(takings) => after_trade(bundles, takings)
  }
}

// While envy forms a loop, the step is a trade of whole bundles. Otherwise it's the first helpful
// exchange that isn't blocked.
pub spec fn is_next_step(items: [Item], bundles: [List<Size>], step: Step) -> Bool {
  match step {
    :exchange(exchange) =>
      not has_envy_loop(items, bundles) and is_first_unblocked(items, bundles, exchange)
    :trade(takings) => is_true_trade(items, bundles, takings)
  }
}

pub spec fn after_steps(bundles: [List<Size>], steps: [Step]) -> List<List<Size>> {
  last = steps.last() else return bundles
  after_step(after_steps(bundles, steps[..steps.size - 1]), last)
}

pub spec fn are_true_steps(items: [Item], bundles: [List<Size>], steps: [Step]) -> Bool {
  last = steps.last() else return true
  earlier = steps[..steps.size - 1]
  are_true_steps(items, bundles, earlier)
    and is_next_step(items, after_steps(bundles, earlier), last)
}
