// What each recipient and item is called in printed text. Names are only labels, so they may not
// tell a reader who or what is meant. Each one's position is then put after it, as in "chair #3".
// It's all of a kind or none, so that a name such as "chair #3" can't pass for another that has
// been numbered.

must only panic explicitly

import unicode

import ./valuation { Item, Valuation }

pub data Names { recipients: List<Text>, items: List<Text> }

// Each position has a name.
pub spec fn Names.are_enough_for(self, valuation: Valuation) -> Bool {
  @recipients.size == valuation.recipients.size and @items.size == valuation.items.size
}

pub fn Names.new(valuation: Valuation) -> Names {
  claim are_true_names(result.recipients, valuation.recipients)
  claim are_true_names(result.items, valuation.items.map(item => item.name))

  // No item is printed as the word for an empty bundle.
  claim not result.items.has("nothing")

  Names { recipients: recipient_names(valuation.recipients), items: item_names(valuation.items) }
}

pub fn recipient_names(recipients: [Text]) -> List<Text> {
  claim are_true_names(result, recipients)

  is_numbered = are_unclear(recipients.map(name => look_of(name)))
  List.filled_by(recipients.size, at => label(recipients[at], at, is_numbered))
}

fn item_names(items: [Item]) -> List<Text> {
  claim are_true_names(result, items.map(item => item.name)) and not result.has("nothing")

  is_numbered = are_unclear_in_a_list(items.map(item => look_of(item.name)))
  List.filled_by(items.size, at => label(items[at].name, at, is_numbered))
}

spec fn are_true_names(printed: [Text], own: [Text]) -> Bool {
  are_numbered(printed, own) or (printed == own and are_clear(own))
}

// Each name is followed by its own position.
spec fn are_numbered(printed: [Text], own: [Text]) -> Bool {
  printed.size == own.size
    and every at, name in printed { name == own[at] + " #" + signed_decimal(at) }
}

// No name is a repeat, and none has an ending that could be taken for a position.
spec fn are_clear(names: [Text]) -> Bool {
  names.all_distinct(name => name) and every name in names { not reads_as_numbered(look_of(name)) }
}

spec fn reads_as_numbered(look: [u8]) -> Bool {
  any sign in 0..look.size - 1 {
    look[sign] == '#' and every at in sign + 1..look.size { '0' <= look[at] <= '9' }
  }
}

fn label(name: Str, position: Size, is_numbered: Bool) -> Text {
  if is_numbered { "{name} #{position}" } else { name }
}

// A bundle's items are listed with commas between them, and an empty bundle as "nothing".
fn are_unclear_in_a_list(looks: [Text]) -> Bool {
  if are_unclear(looks) { return true }
  nothing = look_of("nothing")
  looks.any(look => look.has(',') or look == nothing)
}

fn are_unclear(looks: [Text]) -> Bool {
  looks.any(look => look.is_empty() or ends_in_number(look)) or Set.of(looks).size < looks.size
}

// As in "box #2", which a reader would take for the item at position 2.
fn ends_in_number(look: [u8]) -> Bool {
  claim result == reads_as_numbered(look)

  last_other = look.find_last_where(byte => not byte.is_digit()) else return false
  look[last_other] == '#' and last_other < look.size - 1
}

// What's left of a name without the differences that a reader could miss: spacing, case, how an
// accent was typed, and characters that are invisible or are all printed as U+FFFD.
fn look_of(name: Str) -> Text {
  var seen = ""
  for char in name.chars {
    is_replaced = char.is_unsafe_to_print() or char == '\u{fffd}'
    if is_replaced or char.is_space() or unicode.is_default_ignorable(char) { continue }
    seen.push_char(char)
  }

  unicode.name_key(seen)
}
