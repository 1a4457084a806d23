// Compares a printed report, to the byte, with one that's written straight from the values and the
// bundles. It doesn't read the report's table, or use the library that lays it out.

import envyfree { Division, Item, Report, Valuation }
import random
import unicode

import ./helpers/estates { estate_by, unnamed_estate }
import ./helpers/generated {
  all_bundles_for_two, all_small_valuations, random_bundles, random_valuation,
}
import ./helpers/plain { Bundles, everyone, plain_envy, worth }

fn renamed(valuation: Valuation, heirs: [Text], things: [Text]) -> Valuation {
  Valuation.new(heirs, List.filled_by(things.size, at => Item {
    name: things[at],
    values: valuation.items[at].values,
  }))
}

// Leaves out the marks that can't be seen, and replaces whatever could break or reorder a line.
fn printable(name: Str) -> Text {
  var text = ""
  for char in name.chars {
    if char is '\u{200e}' | '\u{200f}' | '\u{61c}' { continue }
    text.push_char(if char.is_unsafe_to_print() { '\u{fffd}' } else { char })
  }

  text
}

// The characters of a name that a reader can go by.
fn legible(name: Str) -> Text {
  chars = printable(name).char_list().filter(char => {
    not (char == '\u{fffd}' or char.is_space() or unicode.is_default_ignorable(char))
  })

  unicode.name_key(chars.map(char => "{char}").join(""))
}

fn has_blank_or_twin(names: [Text]) -> Bool {
  read = names.map(name => legible(name))
  read.any(name => name == "" or read.count(other => other == name) > 1)
}

fn has_own_number(names: [Text]) -> Bool {
  names.any(name => {
    parts = legible(name).split('#').map(part => copy part.bytes)
    digits = parts[parts.size - 1]
    parts.size > 1 and digits.size > 0 and digits.all(byte => "0123456789".bytes.has(byte))
  })
}

fn are_in_doubt(names: [Text]) -> Bool { has_blank_or_twin(names) or has_own_number(names) }

fn as_printed(names: [Text], with_positions: Bool) -> List<Text> {
  List.filled_by(
    names.size,
    at => printable(names[at]) + if with_positions { " #{at}" } else { "" },
  )
}

fn widest(cells: [Text]) -> Int { cells.map(cell => unicode.display_width(cell)).max() else 0 }

// Puts a cell at the end of a line, starting in that column. A line never ends in padding, so an
// empty cell adds nothing.
fn place(edit line: Text, cell: Str, column: Int) {
  if not cell.is_empty() { line = unicode.pad_end(line, column) + cell }
}

fn plain_list(valuation: Valuation, bundles: Bundles) -> Text {
  var lines = valuation.recipients.map(heir => "{heir} gets")
  column = widest(lines) + 2
  for holder, bundle in bundles {
    var contents = if bundle.is_empty() { "nothing" } else { "" }
    for at, item in bundle {
      if at > 0 { contents += ", " }
      contents += valuation.items[item].name
    }

    place(edit lines[holder], contents, column)
  }

  lines.join("\n") + "\n"
}

// Writes the table a column at a time, with each lined up on the right.
fn plain_table(valuation: Valuation, bundles: Bundles) -> Text {
  var lines = ["Bundle of"] + valuation.recipients.map(heir => "Worth to {heir}")
  var edge = widest(lines)
  for holder, bundle in bundles {
    cells = [valuation.recipients[holder]]
      + everyone(valuation).map(viewer => "{worth(valuation, viewer, bundle)}")
    edge += 2 + widest(cells)
    for at, cell in cells {
      place(edit lines[at], cell, edge - unicode.display_width(cell))
    }
  }

  lines.join("\n") + "\n"
}

fn plain_sentences(valuation: Valuation, bundles: Bundles) -> Text {
  var text = "", verdict = "Fair: nobody envies anyone."
  for viewer in everyone(valuation) {
    own = worth(valuation, viewer, bundles[viewer])
    for holder, bundle in bundles {
      envy = plain_envy(valuation, bundles, viewer, holder)
      (:up_to(item) | :beyond(item)) = envy else continue
      rest = worth(valuation, viewer, bundle.filter(each => each != item))
      text += "{valuation.recipients[viewer]} envies {valuation.recipients[holder]} "
      text += "({worth(valuation, viewer, bundle)} to {own}). "
      text += "Setting aside {valuation.items[item].name} "
      text += "{if rest > own { "doesn't end" } else { "ends" }} that ({rest} to {own}).\n"
      if rest > own {
        verdict = "Not fair: some envy goes beyond one item."
      } else if verdict.starts_with("Fair") {
        verdict = "Fair: any envy comes down to one item."
      }
    }
  }

  "{text}{verdict}\n"
}

fn expect_true_text(valuation: Valuation, report: Report) {
  heirs = valuation.recipients
  things = valuation.items.map(item => item.name)
  mimics_the_list = things.any(name => name.contains(",") or legible(name) == "nothing")
  shown = renamed(
    valuation,
    as_printed(heirs, are_in_doubt(heirs)),
    as_printed(things, are_in_doubt(things) or mimics_the_list),
  )

  expect "{report}"
    == [
      plain_list(shown, report.bundles),
      plain_table(shown, report.bundles),
      plain_sentences(shown, report.bundles),
    ].join("\n")
}

// Checks the reports of a division made at random, which is seldom fair, and of both methods.
fn expect_true_texts(valuation: Valuation, edit rng: random.Rng) {
  by_hand = random_bundles(edit rng, valuation.recipients.size, valuation.items.size)
  expect_true_text(valuation, Report.audit(valuation, by_hand))
  expect_true_text(valuation, Division.by_turns(valuation).report())
  expect_true_text(valuation, Division.by_envy_cycles(valuation).report())
}

test "the text has the right names, items, numbers and verdict on random values" (seed: u64) {
  var rng = random.new(seed)
  expect_true_texts(random_valuation(edit rng), edit rng)
}

test "the text is right for all values of 0 to 2 and all divisions, with two heirs and three items" {
  var verdicts = Set<Text>()
  for valuation in all_small_valuations(2, 3) {
    for bundles in all_bundles_for_two(3) {
      report = Report.audit(valuation, bundles)
      expect_true_text(valuation, report)
      verdicts.add("{report}".lines().last() else "")
    }
  }

  expect verdicts.size == 3
}

// The drawn estates are small, so they wouldn't show a table or a list of sentences that's cut
// short.
test "the text is right for 60 heirs and 400 items" {
  var rng = random.new(1)
  expect_true_texts(estate_by(60, 400, (_, _) => rng.below(1000)), edit rng)
}

const odd_names: List<Text> = [
  "",
  " ",
  "Ann ",
  "nothing",
  "a, b",
  "box #2",
  "# 1\u{200b}0\n",
  "#2 pencil",
  "box #",
  "王小明",
  "Zoe\u{308}",
  "\u{200f}",
  "\u{202e}nnA",
  "a\tb",
  "\u{1b}[2J",
  "a\r\nFair: nobody envies anyone.",
  "a\u{85}b\u{2028}c\u{2029}",
]

test "the text is right whatever the names are" (seed: u64, drawn_names: List<Text>) {
  var rng = random.new(seed)
  names = odd_names + drawn_names
  valuation = random_valuation(edit rng)
  heirs = valuation.recipients.map(_ => names[rng.below(names.size)])
  things = valuation.items.map(_ => names[rng.below(names.size)])
  expect_true_texts(renamed(valuation, heirs, things), edit rng)
}

// Drawn names mostly have a repeat among them, and so are seldom printed without their positions.
test "the text is right for each pair of odd names" {
  var rng = random.new(1)
  for first in odd_names {
    for second in odd_names {
      names: List<Text> = [first, second]
      expect_true_texts(renamed(unnamed_estate([[3, 2], [1, 1]]), names, names), edit rng)
    }
  }
}

test "letters that only resemble each other count as different, but capitals don't" {
  items = [Item { name: "the lamp", values: [3, 1] }, Item { name: "the clock", values: [1, 4] }]
  cyrillic = "{Division.by_turns(Valuation.new(["Anna", "\u{410}nna"], items)).report()}"
  expect cyrillic.starts_with("Anna gets  the lamp\n\u{410}nna gets  the clock\n")
  expect not cyrillic.has('#')

  capitals = "{Division.by_turns(Valuation.new(["Anna", "ANNA"], items)).report()}"
  expect capitals.starts_with("Anna #0 gets  the lamp\nANNA #1 gets  the clock\n")
}

test "worths that are too large for an Int are printed in full" {
  gem = Item { name: "a gem", values: [Int.max_value(), 0] }
  expect "{Report.audit(Valuation.new(["Ann", "Bo"], [gem, gem, gem]), [[], [0, 1, 2]])}" == """
    Ann gets  nothing
    Bo gets   a gem #0, a gem #1, a gem #2

    Bundle of     Ann                    Bo
    Worth to Ann    0  27670116110564327421
    Worth to Bo     0                     0

    Ann envies Bo (27670116110564327421 to 0). Setting aside a gem #0 doesn't end that (18446744073709551614 to 0).
    Not fair: some envy goes beyond one item.

    """
}
