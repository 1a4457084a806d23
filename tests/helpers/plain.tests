// A slow, plain reading of the rules, which shares no code with the package. It adds everything up
// again for each question, and tries an exchange by carrying it out on a copy of the bundles.

import envyfree { Block, Envy, Exchange, Offer, Valuation }

pub type Bundles = List<List<Size>>

pub fn worth(valuation: Valuation, viewer: Int, bundle: [Size]) -> Int {
  bundle.sum(item => valuation.items[item].values[viewer])
}

pub fn envies(valuation: Valuation, bundles: Bundles, viewer: Int, holder: Int) -> Bool {
  worth(valuation, viewer, bundles[holder]) > worth(valuation, viewer, bundles[viewer])
}

// Tries setting aside each item, and prefers the one that leaves the least.
pub fn plain_envy(valuation: Valuation, bundles: Bundles, viewer: Int, holder: Int) -> Envy {
  if not envies(valuation, bundles, viewer, holder) { return :no_envy }
  envied = bundles[holder]
  item = envied.min_by(aside => worth(valuation, viewer, envied.filter(each => each != aside)))
    else panic("an empty bundle was envied")
  left = worth(valuation, viewer, envied.filter(each => each != item))
  if left > worth(valuation, viewer, bundles[viewer]) { :beyond(item) } else { :up_to(item) }
}

pub fn everyone(valuation: Valuation) -> List<Int> {
  List.filled_by(valuation.recipients.size, recipient => recipient)
}

// Lists each viewer and holder whose envy outlasts every item, by viewer and then by holder.
pub fn unfair_pairs(valuation: Valuation, bundles: Bundles) -> List<(Int, Int)> {
  everyone(valuation).flat_map(viewer => {
    everyone(valuation)
      .filter(holder => plain_envy(valuation, bundles, viewer, holder) is :beyond(_))
      .map(holder => (viewer, holder))
  })
}

pub fn plain_is_fair(valuation: Valuation, bundles: Bundles) -> Bool {
  unfair_pairs(valuation, bundles).is_empty()
}

// Keeps dropping whoever envies none of the rest. Only a loop can leave anyone in.
pub fn has_loop(valuation: Valuation, bundles: Bundles) -> Bool {
  var left = everyone(valuation)
  for _ in valuation.recipients {
    left = left.filter(viewer => left.any(holder => envies(valuation, bundles, viewer, holder)))
  }

  not left.is_empty()
}

pub fn plain_turns(valuation: Valuation) -> Bundles {
  var bundles = List.filled(valuation.recipients.size, List<Size>())
  var left = List.filled_by(valuation.items.size, item => Size(item))
  for turn in 0..valuation.items.size {
    picker = turn % valuation.recipients.size
    at = left.find_max_by(item => valuation.items[item].values[picker])
      else panic("an item is left for each turn")
    bundles[picker].push(left.remove(at))
  }

  bundles
}

pub fn holder_of(bundles: Bundles, item: Size) -> Size {
  bundles.find_where(bundle => bundle.has(item)) else panic("an item was lost")
}

fn moved(take bundles: Bundles, item: Size, receiver: Size) -> Bundles {
  for edit bundle in bundles { bundle.retain(each => each != item) }

  bundles[receiver].push(item)
  bundles
}

pub fn exchanged(bundles: Bundles, item: Size, receiver: Size, in_return: Size?) -> Bundles {
  given = moved(bundles, item, receiver)
  if in_return is some(other) { moved(given, other, holder_of(bundles, item)) } else { given }
}

fn plain_offer(
  valuation: Valuation,
  bundles: Bundles,
  item: Size,
  receiver: Size,
  in_return: Size?,
) -> Offer? {
  giver = holder_of(bundles, item)
  after = exchanged(bundles, item, receiver, in_return)
  gains = [giver, receiver].map(
    each => worth(valuation, each, after[each]) - worth(valuation, each, bundles[each])
  )
  if giver == receiver or gains.any(gain => gain < 0) or gains.sum() == 0 { return none }

  Offer {
    exchange: Exchange {
      giver,
      receiver,
      item,
      in_return,
      giver_gain: gains[0],
      receiver_gain: gains[1],
    },
    block: unfair_pairs(valuation, after)
      .first()
      .map(((viewer, holder)) => Block { viewer, holder }),
  }
}

pub fn plain_offers(valuation: Valuation, bundles: Bundles) -> List<Offer> {
  items = bundles.flat_map(bundle => bundle).sorted()
  gifts = items.flat_map(item => {
    everyone(valuation)
      .sorted_by(receiver => (-valuation.items[item].values[receiver], receiver))
      .filter_map(receiver => plain_offer(valuation, bundles, item, receiver, none))
  })

  swaps = items.flat_map(item => {
    items[item + 1..].filter_map(
      later => plain_offer(valuation, bundles, item, holder_of(bundles, later), later)
    )
  })

  gifts + swaps
}
