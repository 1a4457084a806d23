// A bundle is a list of items' positions, and a division has one bundle for each recipient.

must only panic explicitly

import ./rules { gives_each_once, times_given, worth_of }
import ./valuation { Valuation }

pub type InvalidBundles =
  | wrong_bundle_count(expected: Size, found: Size)
  | unknown_item(Size)
  | given_to_nobody(Size)
  | given_twice(Size)

InvalidBundles is Shown {
  fn text(self) -> Text {
    match self {
      :wrong_bundle_count(expected, found) =>
        "there has to be one bundle for each recipient, which is {expected}, but there are {found}"
      :unknown_item(item) => "there is no item {item}"
      :given_to_nobody(item) => "item {item} is given to nobody"
      :given_twice(item) => "item {item} is given more than once"
    }
  }
}

// What the refusal says of these bundles is true.
pub spec fn is_fault_in_bundles(
  fault: InvalidBundles,
  valuation: Valuation,
  bundles: [List<Size>],
) -> Bool {
  match fault {
    :wrong_bundle_count(expected, found) =>
      expected == valuation.recipients.size and found == bundles.size and found != expected
    :unknown_item(item) => item >= valuation.items.size
      and any bundle in bundles { bundle.has(item) }
    :given_to_nobody(item) => item < valuation.items.size and times_given(bundles, item) == 0
    :given_twice(item) => item < valuation.items.size and times_given(bundles, item) > 1
  }
}

// Fails unless there's a bundle for each recipient, and every item is in exactly one of them.
pub fn check_bundles(valuation: Valuation, bundles: [List<Size>]) fails InvalidBundles {
  claim succeeds
    == (bundles.size == valuation.recipients.size
      and gives_each_once(bundles, valuation.items.size))
  claim if fails fault { is_fault_in_bundles(fault, valuation, bundles) }

  if bundles.size != valuation.recipients.size {
    fail :wrong_bundle_count(expected: valuation.recipients.size, found: bundles.size)
  }

  var is_given = List.filled(valuation.items.size, false)
  for holder, bundle in bundles {
    invariant every earlier in bundles[..holder] {
      every item in earlier { item < is_given.size }
    }

    invariant every item, given in is_given { Int(given) == times_given(bundles[..holder], item) }

    for at, item in bundle {
      invariant every other, given in is_given {
        Int(given)
          == times_given(bundles[..holder], other) + bundle[..at].count(each => each == other)
      }

      if item >= is_given.size { fail :unknown_item(item) }
      prove times_given(bundles, item) >= times_given(bundles[..holder + 1], item)
      if is_given[item] { fail :given_twice(item) }
      is_given[item] = true
    }
  }

  if is_given.find(false) is some(item) { fail :given_to_nobody(item) }
}

pub fn holder_of(bundles: [List<Size>], item: Size) -> Size {
  proved require times_given(bundles, item) == 1
  claim result < bundles.size and bundles[result].has(item)

  bundles.find_where(bundle => bundle.has(item)) else panic("every item is in a bundle")
}

// What a bundle is worth to one recipient. In an i128, no list of Ints is long enough to overflow.
pub fn bundle_worth(valuation: Valuation, viewer: Size, bundle: [Size]) -> i128 {
  proved require viewer < valuation.recipients.size
  proved require every item in bundle { item < valuation.items.size }
  claim result == worth_of(valuation.items, viewer, bundle)
  claim result >= 0

  var worth: i128 = 0
  for item in bundle { worth += valuation.items[item].values[viewer] }

  worth
}
