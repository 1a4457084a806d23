import ./valuation { Item }

// Whether the recipients are numbered, and whether the items are.
data Numbering { recipients: Bool, items: Bool }

fn numbering_for(recipients: [Text], items: [Text]) -> Numbering {
  values = List.filled(recipients.size, 1)
  names = Names.new(Valuation.new(recipients, items.map(name => Item { name, values })))
  Numbering { recipients: names.recipients != recipients, items: names.items != items }
}

test "names that are clear aren't numbered" {
  expect numbering_for(["Lee, Ann", "nothing", "rug"], ["rug", "#0 rug", "resume", "résumé"])
    == Numbering { recipients: false, items: false }
}

test "names that are blank or look alike are numbered, and the other kind is left alone" {
  name = each("Zoë", "ZOË", " Zo ë", "Zoe\u{308}", "Zoë\u{200b}", "Zoë\n", "", "\u{a0}")
  expect numbering_for(["Zoë", name], ["rug"]) == Numbering { recipients: true, items: false }
  expect numbering_for(["Ann"], ["Zoë", name]) == Numbering { recipients: false, items: true }
}

test "items are numbered if one could pass for two items, or for none" {
  expect numbering_for(["Ann"], ["rug", each("table, oak", "nothing", "Nothing ")]).items
}

test "a name that ends in # and digits has its kind numbered, and the other kind is left alone" {
  name = each("box #2", "#0", "##007", "box#1 2 ", "#\u{a0}1\u{200b}\n", "#99999999999999999999")
  expect numbering_for(["Ann", name], ["rug"]) == Numbering { recipients: true, items: false }
  expect numbering_for(["Ann"], ["rug", name]) == Numbering { recipients: false, items: true }
}

test "a number elsewhere, or in other digits, doesn't count" {
  name = each("#2 pencil", "box 2", "2", "#", "#2#", "#2a", "#2.", "#-2", "#1.5", "#²", "#٢", "#２")
  expect numbering_for([name], [name]) == Numbering { recipients: false, items: false }
}
