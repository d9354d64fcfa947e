// Reads the `--try` options, and lists the combinations of values that they ask for.
import ./steps { Names, Unit }
import ./units { Amount }

pub data BadTrial { message: Text }

// One `--try`.
data Trial { name: Text, unit: Unit, values: List<Amount> }

// Each combination gives a measure for every name that's tried, in the order of the options. The
// last option changes fastest. `written` is what the file's `let` lines say.
pub fn combinations(options: [Text], written: Names) -> List<Names> {
  var trials = List<Trial>()
  for option in options {
    trial = parse(option, written)
    if trials.any(other => other.name == trial.name) {
      fail BadTrial { message: "`{trial.name}` is tried twice" }
    }

    trials.push(trial)
  }

  var combined: List<Names> = [Map()]
  for trial in trials {
    combined =
      combined.flat_map(earlier => trial.values.map(value => trial.added_to(earlier, value)))
  }

  combined
}

fn Trial.added_to(self, take names: Names, value: Amount) -> Names {
  names[@name] = "{value.text().without_trailing_zeros()}{@unit.name}"
  names
}

fn parse(option: Str, written: Names) -> Trial {
  // A name may have an = in it, but a measure can't.
  (name, some(items)) = option.cut_last('=')
    else fail BadTrial { message: "expected NAME=VALUES, but found `{option}`" }
  measure = written.get(name) else fail BadTrial { message: "no `let` defines `{name}`" }
  unit = steps.unit_of(measure) else panic("a `let` names a measure")
  Trial { name, unit, values: items.split(',').map(item => parse_amount(item, unit)) }
}

fn parse_amount(word: Str, unit: Unit) -> Amount {
  amount = steps.amount_in<Amount>(word, unit) else {
    wanted = "{unit.example}, {unit.range()}, with at most two decimal places"
    fail BadTrial { message: "expected {wanted}, but found `{word}`" }
  }

  if not unit.allows(amount) { fail BadTrial { message: "`{word}` must be {unit.range()}" } }
  amount
}
