// Whatever the names are, a printed report has only one meaning: no two divisions of an estate have
// the same list, and no two envies have the same sentence. This doesn't say how they have to
// differ.

import envyfree { Item, Report, Valuation }
import unicode

import ./helpers/generated { all_bundles_for_two }
import ./helpers/plain { Bundles }

// These repeat, look alike, show as nothing, or resemble the report's own words.
const confusing_names: List<Text> = [
  "a",
  "a ",
  "a\u{200b}",
  "a\u{200f}",
  "a\t",
  "a\u{202e}",
  "a\u{fffd}",
  "a b",
  "a\u{a0} b",
  "b",
  "a, b",
  "a #1",
  "Zo\u{eb}",
  "Zoe\u{308}",
  "nothing",
  " nothing",
  "",
  " ",
]

// A reader can't count spaces, or see invisible characters or how an accent was typed.
fn as_read(line: Str) -> Text {
  var visible = ""
  for char in line.chars {
    if not unicode.is_default_ignorable(char) { visible.push_char(char) }
  }

  unicode.nfc(unicode.words(visible).join(" "))
}

fn lines_read(heirs: [Text], things: List<Item>, bundles: Bundles) -> List<Text> {
  "{Report.audit(Valuation.new(heirs, things), bundles)}".lines().map(line => as_read(line))
}

// Tries every way to divide the things between two heirs.
fn expect_lists_differ(heirs: [Text], things: [Text]) {
  items = things.map(name => Item { name, values: [0, 0] })
  var lists = Set<List<Text>>()
  for bundles in all_bundles_for_two(things.size) {
    // An heir finds their line by its words, and not by where it stands.
    expect lists.add(lines_read(heirs, items, bundles)[..2].sorted())
  }
}

// Has each of two heirs envy the other for each thing in turn.
fn expect_sentences_differ(heirs: [Text], things: [Text]) {
  var sentences = Set<Text>()
  for viewer in 0..2 {
    for wanted in 0..things.size {
      items = List.filled_by(things.size, at => Item {
        name: things[at],
        values: List.filled(2, Int(at == wanted)),
      })

      var bundles: Bundles = [[], []]
      bundles[1 - viewer] = List.filled_by(things.size, item => Size(item))
      lines = lines_read(heirs, items, bundles)

      // The only sentence comes just before the verdict.
      expect sentences.add(lines[lines.size - 2])
    }
  }
}

fn expect_one_meaning(heirs: [Text], things: [Text]) {
  expect_lists_differ(heirs, things)
  expect_sentences_differ(heirs, things)
}

test "a reader can tell which item is meant, for any one, two or three confusing names" {
  for first in confusing_names {
    expect_one_meaning(["Ann", "Bo"], [first])
    for second in confusing_names {
      expect_one_meaning(["Ann", "Bo"], [first, second])
      for third in confusing_names { expect_one_meaning(["Ann", "Bo"], [first, second, third]) }
    }
  }
}

test "a reader can tell which heir is meant, for any two confusing names" {
  for first in confusing_names {
    for second in confusing_names { expect_one_meaning([first, second], ["rug", "lamp"]) }
  }
}

test "a reader can tell what's meant, whatever the names are" (
  drawn_names: [Text; 3],
  picks: [u8; 6],
) {
  pool = copy drawn_names[..] + confusing_names
  names = picks.map(pick => pool[pick % pool.size])
  expect_one_meaning(names[..2], names[2..])
}
