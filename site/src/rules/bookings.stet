// Full house's guests. Each is drawn from the shift's number and their place in the order, and from
// nothing that the player does. Changing how they're drawn changes the shift behind every record.
import random { Rng }
import ./guests { BodyKg, Guest, Kind }
import ./hoist { tick_ms }
import ./shaft { Floor }

pub type ShiftNumber = Int where 1 <= it <= 99_999_999

pub fn read_number(typed: Str) -> ShiftNumber? { ShiftNumber.of(try typed.trim().parse_digits(10)) }

// The gaps between calls shrink evenly from the first of these to the second, over ten minutes.
const first_gap_ms = 30_000
const last_gap_ms = 5000
const shrinking_ms = 600_000

// The sizes of these lists have no common factor, so stepping through both gives every pair.
const given_names: List<Text> = [
  "Ada", "Bo", "Cleo", "Dev", "Edie", "Finn", "Gil", "Hana", "Ines", "Jo", "Kit", "Lev", "Mina",
  "Nico", "Olga", "Pia", "Raj", "Suki", "Theo", "Una", "Vic", "Wim", "Zia",
]

const surnames: List<Text> = [
  "Abbot", "Baird", "Chen", "Diaz", "Eze", "Frost", "Gray", "Holt", "Ivers", "Jain", "Kato", "Lund",
  "Moss", "Novak", "Oduya", "Pike", "Quill", "Rossi", "Sato", "Thorn", "Usman", "Vega", "Webb",
  "Young",
]

const pairs = given_names.size * surnames.size

// This has no factor in common with either size, and keeps the guests out of alphabetical order.
const stride = 7

// The guest at this place in the order, given when the one before them rang.
pub fn draw(number: ShiftNumber, index: Size, last_call_ms: Size) -> Guest {
  claim result.place == :expected
  claim result.from != result.to
  claim 64 + result.body_kg + result.kind.luggage_kg <= 550
  claim if index == 0 { result.calls_at_ms == 0 }
  claim if index > 0 { 2500 <= result.calls_at_ms - last_call_ms <= 45_000 }

  var rng = random.stream(number, index)
  kind = Kind.all[rng.below(Kind.all.size)]
  body_kg: BodyKg = if kind == :child { 24 + rng.below(17) } else { 50 + rng.below(56) }
  (from, to) = journey(edit rng)
  calls_at_ms = if index == 0 { 0 } else { last_call_ms + gap_ms(edit rng, last_call_ms) }
  Guest { name: name_at(number, index), kind, body_kg, from, to, calls_at_ms }
}

fn journey(edit rng: Rng) -> (Floor, Floor) {
  from = 1 + rng.below(shaft.top_floor)
  other = 1 + rng.below(shaft.top_floor - 1)
  (from, if other < from { other } else { other + 1 })
}

// Between half the average and half as much again. It's in whole ticks, so that a guest's patience
// ends on one.
fn gap_ms(edit rng: Rng, clock_ms: Size) -> Int {
  shrunk_ms = (first_gap_ms - last_gap_ms) * min(clock_ms, shrinking_ms) / shrinking_ms
  average = (first_gap_ms - shrunk_ms) / tick_ms
  (average / 2 + rng.below(average + 1)) * tick_ms
}

// A rider may stay aboard for ever, so no name is ever used again in the same shift.
fn name_at(number: ShiftNumber, index: Size) -> Text {
  var rng = random.new(number)
  pair = rng.below(pairs) + stride * index
  name = "{given_names[pair % given_names.size]} {surnames[pair % surnames.size]}"
  if index < pairs { name } else { "{name} {index / pairs + 1}" }
}
