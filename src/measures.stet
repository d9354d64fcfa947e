// Measures such as `10px`, which a gesture's steps, a `let` and `--try` all write in the same way.
import ./units { Amount }

// The largest time is a day, which keeps sums of times far from overflowing.
pub table Unit | largest: Int | example: Str {
  ms           | 86_400_000   | "a time, such as 300ms"
  px           | 1_000_000    | "a distance, such as 10px"
  deg          | 180          | "an angle, such as 30deg"
}

pub fn Unit.range(self) -> Text { "above 0 and at most {@largest}{@name}" }

// For each name that a `let` defines, a measure as it was written.
pub type Measures = Map<Text, Text>

pub data OutOfRange { message: Text }

// Returns none if the measure isn't a number in this unit, and fails if no gesture may have that
// much. The message quotes `word`, which is the measure or the name that stood for it.
pub fn Unit.parse<D: Decimal>(self, measure: Str, word: Str) -> D? {
  claim if succeeds and result is some(amount) { amount.units > 0 }

  amount = try amount_in<D>(measure, self)
  if amount.units > 0 and amount.to_int(:up) <= @largest { return amount }
  fail OutOfRange { message: "`{word}` must be {@range()}" }
}

// Whether a word is a number with a unit. Its range is checked where it's used.
pub fn is_measure(word: Str) -> Bool { unit_of(word) is not none }

pub fn unit_of(word: Str) -> Unit? {
  Unit.all.first_where(unit => amount_in<Amount>(word, unit) is not none)
}

fn amount_in<D: Decimal>(word: Str, unit: Unit) -> D? { D.read(try word.strip_suffix(unit.name)) }
