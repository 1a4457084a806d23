// Puts a report into words, and lays them out.

must only panic explicitly

import unicode

import ./lines { join_lines }
import ./names { Names }
import ./report { Report }
import ./wording {
  envy_lines_of, is_true_list, is_true_table, sentence_of, sentences_about, sentences_before,
}

// Lists the bundles, then the table of worths, then each envy with the item that it comes down to.
pub fn report_text(report: Report) -> Text {
  names = Names.new(report.valuation)
  alignments = [unicode.Align.left] + List.filled(report.views.size, unicode.Align.right)
  [
    unicode.format_table(bundle_rows(report, names), []),
    unicode.format_table(worth_rows(report, names), alignments),
    join_lines(envy_lines(report, names)),
  ].join("\n")
}

fn bundle_rows(report: Report, names: Names) -> List<List<Text>> {
  proved require names.are_enough_for(report.valuation)
  claim is_true_list(result, names, report.bundles)

  var rows = List<List<Text>>()
  for holder, bundle in report.bundles {
    listed = bundle.map(item => names.items[item][..])
    contents: Text = if bundle.is_empty() { "nothing" } else { listed.join(", ") }
    rows.push(["{names.recipients[holder]} gets", contents])
  }

  rows
}

fn worth_rows(report: Report, names: Names) -> List<List<Text>> {
  proved require names.are_enough_for(report.valuation)
  claim is_true_table(result, report.valuation.items, names, report.bundles)

  var rows: List<List<Text>> = [["Bundle of"] + names.recipients]
  for viewer, row in report.views {
    rows.push(["Worth to {names.recipients[viewer]}"] + row.map(view => "{view.worth}"))
  }

  rows
}

fn envy_lines(report: Report, names: Names) -> List<Text> {
  proved require names.are_enough_for(report.valuation)
  claim result == envy_lines_of(report.valuation.items, names, report.bundles)

  var sentences = List<Text>()
  for viewer in 0..report.views.size {
    invariant sentences == sentences_before(report.valuation.items, names, report.bundles, viewer)
    invariant sentences.is_empty() == every row in report.views[..viewer] {
      every view in row { view.envy is :no_envy }
    }

    for holder in 0..report.views.size {
      invariant sentences
        == sentences_before(report.valuation.items, names, report.bundles, viewer)
          + sentences_about(report.valuation.items, names, report.bundles, viewer, holder)
      invariant sentences.is_empty()
        == ((every row in report.views[..viewer] {
          every view in row { view.envy is :no_envy }
        }) and every view in report.views[viewer][..holder] { view.envy is :no_envy })

      if envy_sentence(report, names, viewer, holder) is some(sentence) { sentences.push(sentence) }
    }
  }

  verdict: Text = if sentences.is_empty() {
    "Fair: nobody envies anyone."
  } else if report.is_fair() {
    "Fair: any envy comes down to one item."
  } else {
    "Not fair: some envy goes beyond one item."
  }

  sentences.push(verdict)
  sentences
}

fn envy_sentence(report: Report, names: Names, viewer: Size, holder: Size) -> Text? {
  proved require names.are_enough_for(report.valuation)
  proved require viewer < report.views.size and holder < report.views.size
  claim result == sentence_of(report.valuation.items, names, report.bundles, viewer, holder)
  claim (result is none) == (report.views[viewer][holder].envy is :no_envy)

  view = report.views[viewer][holder]
  (item, effect) = match view.envy {
    :no_envy => return none
    :up_to(item) => (item, "ends that")
    :beyond(item) => (item, "doesn't end that")
  }

  own = report.views[viewer][viewer].worth
  envier = names.recipients[viewer]
  envied = names.recipients[holder]

  // An envied bundle is worth more than nothing, so taking a value from it can't overflow.
  prove view.worth > own >= 0
  rest = view.worth - report.valuation.items[item].values[viewer]
  "{envier} envies {envied} ({view.worth} to {own}). "
    + "Setting aside {names.items[item]} {effect} ({rest} to {own})."
}
