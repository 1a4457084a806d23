// Names are only labels, so they may not tell a reader who or what is meant. A printed report then
// puts each one's position after it, as in "chair #3".

must only panic explicitly

import unicode

import ./valuation { Valuation }

// Whether the recipients are numbered, and whether the items are. It's all of a kind or none, so
// that a name such as "chair #3" can't pass for another that has been numbered.
pub data Numbering { recipients: Bool, items: Bool }

spec fn reads_as_numbered(look: [u8]) -> Bool {
  any sign in 0..look.size - 1 {
    look[sign] == '#' and every at in sign + 1..look.size { '0' <= look[at] <= '9' }
  }
}

pub fn numbering_of(valuation: Valuation) -> Numbering {
  // A name that's printed alone is never a repeat, or the word for an empty bundle.
  claim result.recipients or valuation.recipients.all_distinct(name => name)
  claim result.items or valuation.items.all_distinct(item => item.name)
  claim result.items or every item in valuation.items { item.name != "nothing" }

  // Nor can its own ending be taken for a position.
  claim result.recipients
    or every name in valuation.recipients { not reads_as_numbered(look_of(name)) }

  claim result.items or every item in valuation.items { not reads_as_numbered(look_of(item.name)) }

  item_looks = valuation.items.map(item => look_of(item.name))
  Numbering {
    recipients: must_number_recipients(valuation.recipients),
    // A bundle's items are listed with commas between them, and an empty bundle as "nothing".
    items: are_unclear(item_looks)
      or item_looks.any(look => look.has(',') or look == look_of("nothing")),
  }
}

pub fn must_number_recipients(names: [Text]) -> Bool {
  are_unclear(names.map(name => look_of(name)))
}

pub fn label(name: Str, position: Size, is_numbered: Bool) -> Text {
  if is_numbered { "{name} #{position}" } else { name }
}

fn are_unclear(looks: [Text]) -> Bool {
  looks.any(look => look.is_empty() or ends_in_number(look)) or Set.of(looks).size < looks.size
}

// As in "box #2", which a reader would take for the item at position 2.
fn ends_in_number(look: [u8]) -> Bool {
  claim result == reads_as_numbered(look)

  last_other = look.find_last_where(byte => not byte.is_digit()) else return false
  look[last_other] == '#' and last_other < look.size - 1
}

// What's left of a name without the differences that a reader could miss: spacing, case, how an
// accent was typed, and characters that are invisible or are all printed as U+FFFD.
fn look_of(name: Str) -> Text {
  var seen = ""
  for char in name.chars {
    is_replaced = char.is_unsafe_to_print() or char == '\u{fffd}'
    if is_replaced or char.is_space() or unicode.is_default_ignorable(char) { continue }
    seen.push_char(char)
  }

  unicode.name_key(seen)
}
