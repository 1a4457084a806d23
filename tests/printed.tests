// Compares a printed report, to the byte, with one that's written straight from the values and the
// bundles. It doesn't read the report's table, or use the library that lays it out.

import envyfree { Division, Item, Report, Valuation }
import random
import unicode

import ./helpers/generated { all_bundles_for_two, all_small_rows, random_bundles, random_rows }
import ./helpers/plain { Bundles, Rows, plain_envy, worth }

// `rows[recipient][item]` is a value.
type Estate { heirs: List<Text>, things: List<Text>, rows: Rows }

fn Estate.valuation(self) -> Valuation {
  Valuation.new(@heirs, List.filled_by(@things.size, at => Item {
    name: @things[at],
    values: @rows.map(row => row[at]),
  }))
}

// Leaves out the marks that can't be seen, and replaces whatever could break or reorder a line.
fn printable(name: Str) -> Text {
  var text = ""
  for char in name.chars {
    if char is '\u{200e}' | '\u{200f}' | '\u{61c}' { continue }
    text.push_char(if char.is_unsafe_to_print() { '\u{fffd}' } else { char })
  }

  text
}

// The characters of a name that a reader can go by.
fn legible(name: Str) -> Text {
  chars = printable(name).char_list().filter(char => {
    not (char == '\u{fffd}' or char.is_space() or unicode.is_default_ignorable(char))
  })

  unicode.name_key(chars.map(char => "{char}").join(""))
}

fn has_blank_or_twin(names: [Text]) -> Bool {
  read = names.map(name => legible(name))
  read.any(name => name == "" or read.count(other => other == name) > 1)
}

fn has_own_number(names: [Text]) -> Bool {
  names.any(name => {
    parts = legible(name).split('#').map(part => copy part.bytes)
    digits = parts[parts.size - 1]
    parts.size > 1 and digits.size > 0 and digits.all(byte => "0123456789".bytes.has(byte))
  })
}

fn are_in_doubt(names: [Text]) -> Bool { has_blank_or_twin(names) or has_own_number(names) }

fn as_printed(names: [Text], with_positions: Bool) -> List<Text> {
  List.filled_by(
    names.size,
    at => printable(names[at]) + if with_positions { " #{at}" } else { "" },
  )
}

fn widest(cells: [Text]) -> Int { cells.map(cell => unicode.display_width(cell)).max() else 0 }

// Puts a cell at the end of a line, starting in that column. A line never ends in padding, so an
// empty cell adds nothing.
fn place(edit line: Text, cell: Str, column: Int) {
  if not cell.is_empty() { line = unicode.pad_end(line, column) + cell }
}

fn plain_list(estate: Estate, bundles: Bundles) -> Text {
  var lines = estate.heirs.map(heir => "{heir} gets")
  column = widest(lines) + 2
  for holder, bundle in bundles {
    var contents = if bundle.is_empty() { "nothing" } else { "" }
    for at, item in bundle {
      if at > 0 { contents += ", " }
      contents += estate.things[item]
    }

    place(edit lines[holder], contents, column)
  }

  lines.join("\n") + "\n"
}

// Writes the table a column at a time, with each lined up on the right.
fn plain_table(estate: Estate, bundles: Bundles) -> Text {
  var lines = ["Bundle of"] + estate.heirs.map(heir => "Worth to {heir}")
  var edge = widest(lines)
  for holder, bundle in bundles {
    cells = [estate.heirs[holder]] + estate.rows.map(values => "{worth(values, bundle)}")
    edge += 2 + widest(cells)
    for at, cell in cells {
      place(edit lines[at], cell, edge - unicode.display_width(cell))
    }
  }

  lines.join("\n") + "\n"
}

fn plain_sentences(estate: Estate, bundles: Bundles) -> Text {
  var text = "", verdict = "Fair: nobody envies anyone."
  for viewer, values in estate.rows {
    own = worth(values, bundles[viewer])
    for holder, bundle in bundles {
      envy = plain_envy(estate.rows, bundles, viewer, holder)
      (:up_to(item) | :beyond(item)) = envy else continue
      rest = worth(values, bundle.filter(each => each != item))
      text += "{estate.heirs[viewer]} envies {estate.heirs[holder]} "
      text += "({worth(values, bundle)} to {own}). Setting aside {estate.things[item]} "
      text += "{if rest > own { "doesn't end" } else { "ends" }} that ({rest} to {own}).\n"
      if rest > own {
        verdict = "Not fair: some envy goes beyond one item."
      } else if verdict.starts_with("Fair") {
        verdict = "Fair: any envy comes down to one item."
      }
    }
  }

  "{text}{verdict}\n"
}

fn expect_true_text(estate: Estate, report: Report) {
  mimics_the_list = estate.things.any(name => name.contains(",") or legible(name) == "nothing")
  shown = Estate {
    heirs: as_printed(estate.heirs, are_in_doubt(estate.heirs)),
    things: as_printed(estate.things, are_in_doubt(estate.things) or mimics_the_list),
    rows: estate.rows,
  }

  expect "{report}"
    == [
      plain_list(shown, report.bundles),
      plain_table(shown, report.bundles),
      plain_sentences(shown, report.bundles),
    ].join("\n")
}

// Checks the reports of a division made at random, which is seldom fair, and of both methods.
fn expect_true_texts(estate: Estate, edit rng: random.Rng) {
  valuation = estate.valuation()
  by_hand = random_bundles(edit rng, estate.heirs.size, estate.things.size)
  expect_true_text(estate, Report.audit(valuation, by_hand))
  expect_true_text(estate, Division.by_turns(valuation).report())
  expect_true_text(estate, Division.by_envy_cycles(valuation).report())
}

// No two names are alike, so printing the wrong one can't go unseen.
fn with_clear_names(take rows: Rows) -> Estate {
  Estate {
    heirs: List.filled_by(rows.size, at => "heir {at}"),
    things: List.filled_by(rows[0].size, at => "thing {at}"),
    rows,
  }
}

test "the text has the right names, items, numbers and verdict on random values" (seed: u64) {
  var rng = random.new(seed)
  expect_true_texts(with_clear_names(random_rows(edit rng)), edit rng)
}

test "the text is right for all values of 0 to 2 and all divisions, with two heirs and three items" {
  var verdicts = Set<Text>()
  for rows in all_small_rows(2, 3) {
    estate = with_clear_names(rows)
    for bundles in all_bundles_for_two(3) {
      report = Report.audit(estate.valuation(), bundles)
      expect_true_text(estate, report)
      verdicts.add("{report}".lines().last() else "")
    }
  }

  expect verdicts.size == 3
}

// The drawn estates are small, so they wouldn't show a table or a list of sentences that's cut
// short.
test "the text is right for 60 heirs and 400 items" {
  var rng = random.new(1)
  rows = List.filled_by(60, _ => List.filled_by(400, _ => Int(rng.below(1000))))
  expect_true_texts(with_clear_names(rows), edit rng)
}

const odd_names: List<Text> = [
  "",
  " ",
  "Ann ",
  "nothing",
  "a, b",
  "box #2",
  "# 1\u{200b}0\n",
  "#2 pencil",
  "box #",
  "王小明",
  "Zoe\u{308}",
  "\u{200f}",
  "\u{202e}nnA",
  "a\tb",
  "\u{1b}[2J",
  "a\r\nFair: nobody envies anyone.",
  "a\u{85}b\u{2028}c\u{2029}",
]

test "the text is right whatever the names are" (seed: u64, drawn_names: List<Text>) {
  var rng = random.new(seed)
  names = odd_names + drawn_names
  rows = random_rows(edit rng)
  estate = Estate {
    heirs: List.filled_by(rows.size, _ => names[rng.below(names.size)]),
    things: List.filled_by(rows[0].size, _ => names[rng.below(names.size)]),
    rows,
  }

  expect_true_texts(estate, edit rng)
}

// Drawn names mostly have a repeat among them, and so are seldom printed without their positions.
test "the text is right for each pair of odd names" {
  var rng = random.new(1)
  for first in odd_names {
    for second in odd_names {
      names: List<Text> = [first, second]
      expect_true_texts(Estate { heirs: names, things: names, rows: [[3, 1], [2, 1]] }, edit rng)
    }
  }
}

test "letters that only resemble each other count as different, but capitals don't" {
  items = [Item { name: "the lamp", values: [3, 1] }, Item { name: "the clock", values: [1, 4] }]
  cyrillic = "{Division.by_turns(Valuation.new(["Anna", "\u{410}nna"], items)).report()}"
  expect cyrillic.starts_with("Anna gets  the lamp\n\u{410}nna gets  the clock\n")
  expect not cyrillic.has('#')

  capitals = "{Division.by_turns(Valuation.new(["Anna", "ANNA"], items)).report()}"
  expect capitals.starts_with("Anna #0 gets  the lamp\nANNA #1 gets  the clock\n")
}

test "worths that are too large for an Int are printed in full" {
  gem = Item { name: "a gem", values: [Int.max_value(), 0] }
  expect "{Report.audit(Valuation.new(["Ann", "Bo"], [gem, gem, gem]), [[], [0, 1, 2]])}" == """
    Ann gets  nothing
    Bo gets   a gem #0, a gem #1, a gem #2

    Bundle of     Ann                    Bo
    Worth to Ann    0  27670116110564327421
    Worth to Bo     0                     0

    Ann envies Bo (27670116110564327421 to 0). Setting aside a gem #0 doesn't end that (18446744073709551614 to 0).
    Not fair: some envy goes beyond one item.

    """
}
