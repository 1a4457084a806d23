// Lists and improves with ten recipients and 1,000 items, in the shapes that cost the most.
import envyfree { Division, Item, Report, Valuation }
import random

const recipient_count = 10
const item_count = 1000

// A shape has a word for each equal part of the items, with a letter for each recipient's taste.
// The last six came from a search for many steps that each come after many blocked swaps.
const shapes: List<Text> = [
  "rrrrrrrrrr",
  "ududududud",
  "0d0dUdU000",
  "=dd=d=d==d ccRccRRccR",
  "RdUdRdURUU cccRcRccRc",
  "ddd===ddDc DrD=D=r=Dr",
  "dddd==dd=d r=D=D==D== xrrxrrUrcr",
  "ddd====dD= DuD=D=rDDr",
  "d==rUu=00= d==0ddduuR",
]

fn value_by_taste(taste: u8, item: Int, common: Int, edit rng: random.Rng) -> Int {
  match taste {
    '0' => 0
    '=' => 500
    'c' => common
    'r' => rng.below(1000)
    'R' => 1_000_000 + rng.below(1000)
    'u' => item + 1
    'U' => 1_000_000 + item
    'd' => item_count - item
    'D' => 1_000_000 - item
    'x' => 2.pow(rng.below(30))
    else => panic("there's no such taste")
  }
}

fn valuation_of(shape: Str) -> Valuation {
  var rng = random.new(1)
  parts = shape.words().list()
  Valuation.new(
    List.filled_by(recipient_count, at => "recipient {at}"),
    List.filled_by(item_count, at => {
      common = rng.below(1000)
      tastes = parts[at * parts.size / item_count]
      Item {
        name: "item {at}",
        values: tastes.bytes.map(taste => value_by_taste(taste, at, common, edit rng)),
      }
    }),
  )
}

fn list_and_improve(method: Str, take division: Division) {
  before = division.report()
  started = Clock.monotonic()
  exchanges = before.exchanges()
  listed = Clock.monotonic()
  lines = "{exchanges}".count("\n")
  printed = Clock.monotonic()
  steps = division.improve().steps
  Console.print(
    "  {method}: {lines} lines listed in {listed - started} and printed in {printed - listed}, "
      + "and {steps.size} steps in {Clock.monotonic() - printed}"
  )

  after = Report.audit(division.valuation, division.bundles())
  if lines != max(exchanges.offers.size, 1) { panic("the printed list was cut short") }
  if not after.is_fair() { panic("improving wasn't fair") }
  if after.exchanges().offers.any(offer => offer.block is none) { panic("an exchange was left") }
  for each in 0..recipient_count {
    if after.views[each][each].worth < before.views[each][each].worth { panic("someone lost") }
  }
}

fn main() {
  for shape in shapes {
    Console.print(shape)
    list_and_improve("turns", Division.by_turns(valuation_of(shape)))
    list_and_improve("envy cycles", Division.by_envy_cycles(valuation_of(shape)))
  }
}
