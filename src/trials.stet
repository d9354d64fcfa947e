// Reads the `--try` options, and lists the combinations of values that they ask for.
import ./language { Lets }
import ./measures { Measures, Unit, unit_of }
import ./units { Amount }

pub data BadTrial { message: Text }

const max_combinations = 1000

// One `--try`.
data Trial { name: Text, unit: Unit, ranges: List<Range> }

// A single value is a range that ends where it begins.
data Range { first: Amount, last: Amount, step: Amount } where 0 < first <= last, step > 0

fn Range.size(self) -> Int { (@last - @first).units / @step.units + 1 }

fn Range.values(self) -> List<Amount> {
  // It steps up from the first, and stops just where one more step would pass the last.
  claim every index, value in result { value.units == @first.units + index * @step.units }
  claim every value in result { @first <= value <= @last }
  claim @first.units + result.size * @step.units > @last.units

  List.filled_by(@size(), index => @first + @step * index)
}

// Each combination gives a measure for every name that's tried, in the order of the options. The
// last option changes fastest. `written` is what the file's `let` lines say.
pub fn combinations(options: [Text], written: Lets) -> List<Measures> {
  var trials = List<Trial>()
  for option in options {
    trial = parse(option, written)
    if trials.any(other => other.name == trial.name) {
      fail BadTrial { message: "`{trial.name}` is tried twice" }
    }

    trials.push(trial)
  }

  var combined: List<Measures> = [Map()]
  for trial in trials {
    // The values are counted before they're listed, since a range may have billions.
    if trial.ranges.sum(range => range.size()) > max_combinations / combined.size {
      fail BadTrial { message: "there are more than {max_combinations.with_commas()} combinations" }
    }

    values = trial.ranges.flat_map(range => range.values())
    combined = combined.flat_map(earlier => values.map(value => trial.added_to(earlier, value)))
  }

  combined
}

fn Trial.added_to(self, take tried: Measures, value: Amount) -> Measures {
  tried[@name] = "{value.text().without_trailing_zeros()}{@unit.name}"
  tried
}

fn parse(option: Str, written: Lets) -> Trial {
  // A name may have an = in it, but a measure can't.
  (name, some(items)) = option.cut_last('=')
    else fail BadTrial { message: "expected NAME=VALUES, but found `{option}`" }
  measure = written.measures.get(name) else fail BadTrial { message: "no `let` defines `{name}`" }
  if not written.used_names.has(name) {
    fail BadTrial { message: "a `let` defines `{name}`, but no gesture uses it" }
  }

  unit = unit_of(measure) else panic("a `let` names a measure")
  Trial { name, unit, ranges: items.split(',').map(item => parse_range(item, unit)) }
}

fn parse_range(item: Str, unit: Unit) -> Range {
  (from, some(rest)) = item.cut_text("..") else {
    value = parse_amount(item, unit)
    return Range { first: value, last: value, step: value }
  }

  (to, some(stride)) = rest.cut('/')
    else fail BadTrial { message: "expected FIRST..LAST/STEP, but found `{item}`" }
  first = parse_amount(from, unit)
  last = parse_amount(to, unit)
  if first > last {
    fail BadTrial { message: "the range `{item}` runs backward" }
  }

  Range { first, last, step: parse_amount(stride, unit) }
}

fn parse_amount(word: Str, unit: Unit) -> Amount {
  amount = unit.parse<Amount>(word, word) catch e { fail BadTrial { message: e.message } }
  amount else {
    wanted = "{unit.example}, {unit.range()}, with at most two decimal places"
    fail BadTrial { message: "expected {wanted}, but found `{word}`" }
  }
}
