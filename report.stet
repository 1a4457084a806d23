// How each recipient sees each bundle, and what any envy comes down to.

must only panic explicitly

import ./bundles { InvalidBundles, bundle_worth, check_bundles, is_fault_in_bundles }
import ./exchanges { Exchanges, exchanges_in }
import ./report_text { report_text }
import ./rules { best_item, best_value, gives_each_once, is_fair, worth_of }
import ./valuation { Item, Valuation }

// The item in a case is the one that the viewer values most in the envied bundle, or the first of
// them if there's a tie.
pub type Envy =
  | no_envy
  | up_to(item: Size)   // The envy ends once this item is set aside.
  | beyond(item: Size)  // The envy remains even then, so the division isn't fair.

// One bundle, as one recipient sees it.
pub data View { worth: i128, envy: Envy }

// `views[viewer][holder]` is how the recipient `viewer` sees `bundles[holder]`.
pub type Report {
  pub readonly valuation: Valuation,
  pub readonly bundles: List<List<Size>>,
  pub readonly views: List<List<View>>,
}
  claim @bundles.size == @valuation.recipients.size
  claim gives_each_once(@bundles, @valuation.items.size)
  claim @views.size == @bundles.size
  claim every viewer, row in @views { is_true_row(row, @valuation.items, viewer, @bundles) }

spec fn is_true_row(row: [View], items: [Item], viewer: Int, bundles: [List<Size>]) -> Bool {
  0 <= viewer < bundles.size and row.size == bundles.size and every holder, view in row {
    is_true_view(view, items, viewer, bundles[holder], worth_of(items, viewer, bundles[viewer]))
  }
}

spec fn is_true_view(view: View, items: [Item], viewer: Int, bundle: [Size], own: Int) -> Bool {
  worth = worth_of(items, viewer, bundle)
  best = best_value(items, viewer, bundle)
  view.worth == worth and match view.envy {
    :no_envy => worth <= own
    :up_to(item) => best_item(items, viewer, bundle) == item and worth - best <= own < worth
    :beyond(item) => best_item(items, viewer, bundle) == item and own < worth - best
  }
}

// Reports on any division, fair or not. `bundles` has a list of items for each recipient.
pub fn Report.audit(valuation: Valuation, bundles: [List<Size>]) -> Report fails InvalidBundles {
  claim succeeds
    == (bundles.size == valuation.recipients.size
      and gives_each_once(bundles, valuation.items.size))
  claim if succeeds { result.valuation == valuation and result.bundles == bundles }
  claim if fails fault { is_fault_in_bundles(fault, valuation, bundles) }
  claim terminates
  claim never panics

  check_bundles(valuation, bundles)
  report_on(valuation, bundles)
}

pub fn report_on(take valuation: Valuation, take bundles: List<List<Size>>) -> Report {
  proved require bundles.size == valuation.recipients.size
  proved require gives_each_once(bundles, valuation.items.size)
  claim result.valuation == old valuation and result.bundles == old bundles

  views = views_of(valuation, bundles)
  Report { valuation, bundles, views }
}

// The table of a report, for a caller who needs no copy of the items.
pub fn views_of(valuation: Valuation, bundles: [List<Size>]) -> List<List<View>> {
  proved require bundles.size == valuation.recipients.size
  proved require gives_each_once(bundles, valuation.items.size)
  claim result.size == bundles.size
  claim every viewer, row in result { is_true_row(row, valuation.items, viewer, bundles) }

  var views = List<List<View>>()
  for viewer in 0..bundles.size {
    own = bundle_worth(valuation, viewer, bundles[viewer])
    views.push(bundles.map(bundle => view_of(valuation, viewer, bundle, own)))
  }

  views
}

fn view_of(valuation: Valuation, viewer: Size, bundle: [Size], own: i128) -> View {
  proved require viewer < valuation.recipients.size and own >= 0
  proved require every item in bundle { item < valuation.items.size }
  claim is_true_view(result, valuation.items, viewer, bundle, own)

  worth = bundle_worth(valuation, viewer, bundle)
  if worth <= own { return View { worth, envy: :no_envy } }

  best = bundle.max_by(item => valuation.items[item].values[viewer])
    else panic("an envied bundle has an item")
  rest = worth - valuation.items[best].values[viewer]
  View { worth, envy: if rest <= own { :up_to(best) } else { :beyond(best) } }
}

// Whether all envy comes down to one item.
pub fn Report.is_fair(self) -> Bool {
  claim result == is_fair(@valuation.items, @bundles)
  claim terminates
  claim never panics

  @views.all(row => row.all(view => view.envy is not :beyond(_)))
}

// Lists every gift or swap by which neither of the two loses and at least one gains.
pub fn Report.exchanges(self) -> Exchanges {
  claim result.valuation == @valuation and result.are_those_of(@bundles)
  claim terminates
  claim never panics

  exchanges_in(@valuation, @bundles)
}

Report is Shown {
  fn text(self) -> Text {
    claim terminates
    claim never panics

    report_text(self)
  }
}
