// A name that ends in "#" and digits, as in "box #2", mustn't pass for a position.

import envyfree { Division, Item, Valuation }
import unicode

import ./helpers/estates { estate }

test "numbered boxes" {
  var division =
    Division.by_turns(estate([("box #1", [3, 1]), ("box #2", [1, 4]), ("box #3", [2, 1])]))
  expect "{division.report()}".starts_with("Ann gets  box #1 #0, box #3 #2\nBo gets   box #2 #1\n")

  // Position 1 is Bo's only box. Without it he'd envy Ann, whichever of her two were set aside.
  expect division.withdraw(1) fails :unfair(1, 1, 0)

  // Once Ann has lost a box too, Bo's can go.
  expect division.withdraw(2).item.name == "box #3"
  sold = division.withdraw(1)
  expect sold.item.name == "box #2" and sold.holder == 1
}

test "spacing doesn't hide a number" {
  division = Division.by_turns(estate([("lamp", [3, 1]), ("box # 12", [1, 4]), ("rug", [2, 1])]))
  expect "{division.report()}".starts_with("Ann gets  lamp #0, rug #2\nBo gets   box # 12 #1\n")
}

test "numbered teams, and numbers that don't count" {
  valuation = Valuation.new(
    ["Team #1", "Team #2"],
    [
      Item { name: "#2 pencil", values: [1, 0] },
      Item { name: "box 2", values: [3, 0] },
      Item { name: "box #", values: [2, 0] },
    ],
  )
  division = Division.by_turns(valuation)
  expect "{division.report().exchanges()}"
    == "Team #2 #1 gives #2 pencil to Team #1 #0 (Team #2 #1 +0, Team #1 #0 +1).\n"
}

test "numbered teams in a trade" {
  var division = Division.by_envy_cycles(
    Valuation.new(
      ["Team #1", "Team #2"],
      [
        Item { name: "the lamp", values: [1, 1] },
        Item { name: "the clock", values: [2, 1] },
        Item { name: "the rug", values: [1, 2] },
      ],
    )
  )
  expect "{division.withdraw(0).trades}"
    == "Bundles change hands: Team #1 #0 takes Team #2 #1's (+1); "
      + "Team #2 #1 takes Team #1 #0's (+1).\n"
}

// Each name begins with a letter that the package's own words don't have, so that it can be found.
const initials: List<(Char, Int)> = [('X', 0), ('Y', 1), ('P', 0), ('Q', 1), ('R', 2)]
const pieces: List<Text> = ["#", "1", "90", "~", " ", "\u{200b}", "\t"]

// Every kind of text that has names in it, for two heirs and then three things.
fn printed_texts(names: [Text]) -> List<Text> {
  division = Division.by_envy_cycles(Valuation.new(names[..2], [
    Item { name: names[2], values: [1, 1] },
    Item { name: names[3], values: [2, 1] },
    Item { name: names[4], values: [1, 2] },
  ]))

  var improved = copy division, reduced = copy division
  [
    // Without its spacing, a row of the table would run a name into its worths.
    "{division.report()}".lines().filter(line => not line.starts_with("Worth to")).join("\n"),
    "{division.report().exchanges()}",
    "{improved.improve()}",
    "{reduced.withdraw(0).trades}",
  ]
}

fn expect_numbers_are_positions(line: Str) {
  seen = line.char_list().filter(char => {
    not (char.is_space() or char == '\u{fffd}' or unicode.is_default_ignorable(char))
  })

  for start, char in seen {
    (_, position) = initials.first_where(((initial, _)) => initial == char) else continue
    var ending = ""
    for next in seen[start + 1..] {
      if next is not '#' | '~' | '0'..='9' { break }
      ending.push_char(next)
    }

    if ending.cut_last('#').1?.to_u64() is some(number) { expect number == u64(position) }
  }
}

test "if a printed name ends in # and digits, they're its position, in every kind of text" {
  set_time_limit(120s)
  odd_one = each(0..initials.size)
  for code in 0..pieces.size.pow(3) {
    var names = initials.map(((initial, _)) => "{initial}")
    for place in 0..3 {
      names[odd_one] += pieces[code / pieces.size.pow(place) % pieces.size]
    }

    for text in printed_texts(names) {
      expect text.has('X')
      for line in text.lines() { expect_numbers_are_positions(line) }
    }
  }
}
