// What is being divided, among whom, and what each thing is worth to each of them.

must only panic explicitly

// `values` has one value for each recipient, in the order that the recipients are listed.
pub data Item { name: Text, values: List<Int> }

// Recipients and items are identified by their positions in these lists. Names are only labels, so
// two chairs may both be called "chair".
pub type Valuation { pub readonly recipients: List<Text>, pub readonly items: List<Item> }
  claim @recipients.size > 0
  claim every item in @items { is_well_valued(item, @recipients.size) }

pub type InvalidValues =
  | no_recipients
  | wrong_count(item: Size, expected: Size, found: Size)
  | negative(item: Size, recipient: Size)

InvalidValues is Shown {
  fn text(self) -> Text {
    match self {
      :no_recipients => "there has to be at least one recipient"
      :wrong_count(item, expected, found) =>
        "item {item} needs one value for each recipient, which is {expected}, but has {found}"
      :negative(item, recipient) => "item {item} has a negative value for recipient {recipient}"
    }
  }
}

pub spec fn is_well_valued(item: Item, recipient_count: Int) -> Bool {
  item.values.size == recipient_count and every value in item.values { value >= 0 }
}

// What the refusal says of the item, whose place in the list is `position`, is true.
pub spec fn is_fault_in_item(
  fault: InvalidValues,
  item: Item,
  position: Int,
  recipient_count: Int,
) -> Bool {
  match fault {
    :no_recipients => false
    :wrong_count(named, expected, found) => named == position
      and expected == recipient_count
      and found == item.values.size
      and found != expected
    :negative(named, recipient) =>
      named == position and recipient < item.values.size and item.values[recipient] < 0
  }
}

pub fn Valuation.new(take recipients: List<Text>, take items: List<Item>) -> Valuation
    fails InvalidValues {
  claim succeeds
    == (old recipients.size > 0
      and every item in old items { is_well_valued(item, old recipients.size) })
  claim if succeeds {
    result.recipients == old recipients and result.items == old items
  }

  claim if fails fault {
    if old recipients.is_empty() {
      fault == :no_recipients
    } else {
      any position, item in old items {
        is_fault_in_item(fault, item, position, old recipients.size)
      }
    }
  }

  claim terminates
  claim never panics

  if recipients.is_empty() { fail :no_recipients }
  for position, item in items { check_values(item, position, recipients.size) }
  Valuation { recipients, items }
}

// Lists one more item, after the others.
pub fn Valuation.add(edit self, take item: Item) fails InvalidValues {
  claim succeeds == is_well_valued(old item, @recipients.size)
  claim if fails fault {
    is_fault_in_item(fault, old item, @items.size, @recipients.size)
  }

  claim @recipients == old @recipients
  claim @items == if succeeds { old @items + [old item] } else { old @items }
  claim terminates
  claim never panics

  check_values(item, @items.size, @recipients.size)
  @items.push(item)
}

// The same recipients, and just the items at these positions.
internal fn Valuation.only(self, positions: [Size]) -> Valuation {
  proved require every position in positions { position < @items.size }
  claim result.recipients == @recipients
  claim result.items == positions.map(position => @items[position])

  Valuation { recipients: @recipients, items: positions.map(position => @items[position]) }
}

fn check_values(item: Item, position: Size, recipient_count: Size) fails InvalidValues {
  claim succeeds == is_well_valued(item, recipient_count)
  claim if fails fault { is_fault_in_item(fault, item, position, recipient_count) }

  if item.values.size != recipient_count {
    fail :wrong_count(item: position, expected: recipient_count, found: item.values.size)
  }

  if item.values.find_where(value => value < 0) is some(recipient) {
    fail :negative(item: position, recipient: recipient)
  }
}
