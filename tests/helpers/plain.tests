// A slow, plain reading of the rules, which shares no code with the package. It adds everything up
// again for each question, and tries an exchange by carrying it out on a copy of the bundles. Here
// `rows[recipient][item]` is a value.

import envyfree { Block, Envy, Exchange, Offer }

pub type Rows = List<List<Int>>
pub type Bundles = List<List<Size>>

pub fn worth(values: [Int], bundle: [Size]) -> Int { bundle.sum(item => values[item]) }

pub fn envies(rows: Rows, bundles: Bundles, viewer: Int, holder: Int) -> Bool {
  worth(rows[viewer], bundles[holder]) > worth(rows[viewer], bundles[viewer])
}

// Tries setting aside each item, and prefers the one that leaves the least.
pub fn plain_envy(rows: Rows, bundles: Bundles, viewer: Int, holder: Int) -> Envy {
  if not envies(rows, bundles, viewer, holder) { return :no_envy }
  values = rows[viewer]
  envied = bundles[holder]
  item = envied.min_by(aside => worth(values, envied.filter(each => each != aside)))
    else panic("an empty bundle was envied")
  left = worth(values, envied.filter(each => each != item))
  if left > worth(values, bundles[viewer]) { :beyond(item) } else { :up_to(item) }
}

pub fn everyone(rows: Rows) -> List<Int> { List.filled_by(rows.size, recipient => recipient) }

// Lists each viewer and holder whose envy outlasts every item, by viewer and then by holder.
pub fn unfair_pairs(rows: Rows, bundles: Bundles) -> List<(Int, Int)> {
  everyone(rows).flat_map(viewer => {
    everyone(rows)
      .filter(holder => plain_envy(rows, bundles, viewer, holder) is :beyond(_))
      .map(holder => (viewer, holder))
  })
}

pub fn plain_is_fair(rows: Rows, bundles: Bundles) -> Bool {
  unfair_pairs(rows, bundles).is_empty()
}

// Keeps dropping whoever envies none of the rest. Only a loop can leave anyone in.
pub fn has_loop(rows: Rows, bundles: Bundles) -> Bool {
  var left = everyone(rows)
  for _ in rows {
    left = left.filter(viewer => left.any(holder => envies(rows, bundles, viewer, holder)))
  }

  not left.is_empty()
}

pub fn plain_turns(rows: Rows) -> Bundles {
  var bundles = List.filled(rows.size, List<Size>())
  var left = List.filled_by(rows[0].size, item => Size(item))
  for turn in 0..rows[0].size {
    picker = turn % rows.size
    at = left.find_max_by(item => rows[picker][item]) else panic("an item is left for each turn")
    bundles[picker].push(left.remove(at))
  }

  bundles
}

pub fn holder_of(bundles: Bundles, item: Size) -> Size {
  bundles.find_where(bundle => bundle.has(item)) else panic("an item was lost")
}

fn moved(take bundles: Bundles, item: Size, receiver: Size) -> Bundles {
  for edit bundle in bundles { bundle.retain(each => each != item) }

  bundles[receiver].push(item)
  bundles
}

pub fn exchanged(bundles: Bundles, item: Size, receiver: Size, in_return: Size?) -> Bundles {
  given = moved(bundles, item, receiver)
  if in_return is some(other) { moved(given, other, holder_of(bundles, item)) } else { given }
}

fn plain_offer(
  rows: Rows,
  bundles: Bundles,
  item: Size,
  receiver: Size,
  in_return: Size?,
) -> Offer? {
  giver = holder_of(bundles, item)
  after = exchanged(bundles, item, receiver, in_return)
  gains =
    [giver, receiver].map(each => worth(rows[each], after[each]) - worth(rows[each], bundles[each]))
  if giver == receiver or gains.any(gain => gain < 0) or gains.sum() == 0 { return none }

  Offer {
    exchange: Exchange {
      giver,
      receiver,
      item,
      in_return,
      giver_gain: gains[0],
      receiver_gain: gains[1],
    },
    block: unfair_pairs(rows, after).first().map(((viewer, holder)) => Block { viewer, holder }),
  }
}

pub fn plain_offers(rows: Rows, bundles: Bundles) -> List<Offer> {
  items = bundles.flat_map(bundle => bundle).sorted()
  gifts = items.flat_map(item => {
    everyone(rows)
      .sorted_by(receiver => (-rows[receiver][item], receiver))
      .filter_map(receiver => plain_offer(rows, bundles, item, receiver, none))
  })

  swaps = items.flat_map(item => {
    items[item + 1..].filter_map(
      later => plain_offer(rows, bundles, item, holder_of(bundles, later), later)
    )
  })

  gifts + swaps
}
