const written: Names =
  Map.of_pairs([("far", "9px"), ("slow", "5ms"), ("askew", "0deg"), ("a=b", "1px")])

// The options are separated by spaces.
fn tried_by(options: Str) -> List<Text> {
  combinations(options.words().map(option => Text(option)), written)
    .map(names => names.map((name, measure) => "{name}={measure}").join(" "))
}

fn refusal_of(options: Str) -> Text {
  _ = tried_by(options) catch e { return e.message }
  "no refusal"
}

test "values are tried in order, repeats and all, and are printed as in reports" {
  expect tried_by("far=12.50px,1e2px,.5px,12.5px")
    == ["far=12.5px", "far=100px", "far=0.5px", "far=12.5px"]
}

test "the last option changes fastest" {
  expect tried_by("slow=1ms,2ms far=3px,4px")
    == ["slow=1ms far=3px", "slow=1ms far=4px", "slow=2ms far=3px", "slow=2ms far=4px"]
}

test "any name that a `let` defines may be tried, once" {
  expect tried_by("a=b=2px") == ["a=b=2px"]
  expect refusal_of("near=2px") == "no `let` defines `near`"
  expect refusal_of("far=2px slow=1ms far=2px") == "`far` is tried twice"
  expect refusal_of("far") == "expected NAME=VALUES, but found `far`"
}

test "a value has to be a measure in the `let`'s unit" {
  word = each("", "5", "px", "5ms", "5deg", "far", "1.005px", "1e30px")
  expect refusal_of("far={each("", "1px,")}{word}")
    == "expected a distance, such as 10px, above 0 and at most 1000000px,"
      + " with at most two decimal places, but found `{word}`"
}

test "a value has the range of a gesture's measure" {
  (name, largest, unit) =
    each(("far", 1_000_000, "px"), ("slow", 86_400_000, "ms"), ("askew", 180, "deg"))
  expect tried_by("{name}=0.01{unit},{largest}{unit}")
    == ["{name}=0.01{unit}", "{name}={largest}{unit}"]
  word = each("0{unit}", "-1{unit}", "{largest}.01{unit}")
  expect refusal_of("{name}={word}") == "`{word}` must be above 0 and at most {largest}{unit}"
}
