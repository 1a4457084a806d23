// Inputs that are drawn at random, or that cover every small case.

import envyfree { Division, Valuation }
import random

import ./estates { estate_by }
import ./plain { Bundles, plain_is_fair }

// A low ceiling makes many ties and zeros.
pub fn random_valuation(edit rng: random.Rng) -> Valuation {
  recipients = 1 + rng.below(7)
  items = rng.below(20)
  ceiling = [2, 4, 100, 1_000_000][rng.below(4)]
  estate_by(recipients, items, (_, _) => rng.below(ceiling))
}

pub fn random_bundles(edit rng: random.Rng, recipients: Size, items: Size) -> Bundles {
  var bundles = List.filled(recipients, List<Size>())
  for item in reverse 0..items { bundles[rng.below(recipients)].push(Size(item)) }

  bundles
}

// Begins a division in any of the three ways. Bundles that are drawn at random are seldom fair, so
// they're used whenever they are.
pub fn random_division(edit rng: random.Rng, valuation: Valuation) -> Division {
  by_hand = random_bundles(edit rng, valuation.recipients.size, valuation.items.size)
  if plain_is_fair(valuation, by_hand) {
    Division.from_bundles(valuation, by_hand)
  } else if rng.below(2) == 0 {
    Division.by_turns(valuation)
  } else {
    Division.by_envy_cycles(valuation)
  }
}

// Every way to give the items values of 0 to 2.
pub fn all_small_valuations(recipients: Size, items: Size) -> List<Valuation> {
  List.filled_by(3.pow(recipients * items), code => {
    estate_by(recipients, items, (recipient, item) => code / 3.pow(recipient * items + item) % 3)
  })
}

// Every way to divide the items between two recipients.
pub fn all_bundles_for_two(items: Size) -> List<Bundles> {
  List.filled_by(2.pow(items), owners => {
    var bundles: Bundles = [[], []]
    for item in 0..items { bundles[owners / 2.pow(item) % 2].push(Size(item)) }

    bundles
  })
}
