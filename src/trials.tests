const named: Measures =
  Map.of_pairs([("far", "9px"), ("slow", "5ms"), ("askew", "0deg"), ("a=b", "1px")])

const written = Lets { measures: named, used_names: Set.of(named.keys()) }

// The options are separated by spaces.
fn tried_by(options: Str) -> List<Text> {
  combinations(options.words().map(option => Text(option)), written)
    .map(tried => tried.map((name, measure) => "{name}={measure}").join(" "))
}

fn refusal_of(options: Str) -> Text {
  _ = tried_by(options) catch e { return e.message }
  "no refusal"
}

test "values are tried in order, repeats and all, and are printed as in reports" {
  expect tried_by("far=12.50px,1e2px,.5px,12.5px")
    == ["far=12.5px", "far=100px", "far=0.5px", "far=12.5px"]
}

test "the last option changes fastest" {
  expect tried_by("slow=1ms,2ms far=3px,4px")
    == ["slow=1ms far=3px", "slow=1ms far=4px", "slow=2ms far=3px", "slow=2ms far=4px"]
}

test "any name that a `let` defines and a gesture uses may be tried, once" {
  expect tried_by("a=b=2px") == ["a=b=2px"]
  expect refusal_of("near=2px") == "no `let` defines `near`"
  expect refusal_of("far=2px slow=1ms far=2px") == "`far` is tried twice"
  expect refusal_of("far") == "expected NAME=VALUES, but found `far`"
}

test "a value has to be a measure in the `let`'s unit" {
  word = each("", "5", "px", "5ms", "5deg", "far", "1.005px", "1e30px")
  expect refusal_of("far={each("", "1px,")}{word}")
    == "expected a distance, such as 10px, above 0 and at most 1000000px,"
      + " with at most two decimal places, but found `{word}`"
}

test "a value has the range of a gesture's measure" {
  (name, largest, unit) =
    each(("far", 1_000_000, "px"), ("slow", 86_400_000, "ms"), ("askew", 180, "deg"))
  expect tried_by("{name}=0.01{unit},{largest}{unit}")
    == ["{name}=0.01{unit}", "{name}={largest}{unit}"]
  word = each("0{unit}", "-1{unit}", "{largest}.01{unit}")
  expect refusal_of("{name}={word}") == "`{word}` must be above 0 and at most {largest}{unit}"
}

test "a range steps up from its first value, and never passes its last" {
  expect tried_by("far=10px..{each(20, 21, 24)}px/5px") == ["far=10px", "far=15px", "far=20px"]
  expect tried_by("far=0.1px..0.3px/0.1px,1px")
    == ["far=0.1px", "far=0.2px", "far=0.3px", "far=1px"]
  expect tried_by("far=10px..{each(10, 11)}px/1000000px") == ["far=10px"]
}

test "a range has two ends and a step, and each is a measure" {
  expect refusal_of("far=1px..2px") == "expected FIRST..LAST/STEP, but found `1px..2px`"
  expect refusal_of("far=2px..1.99px/1px") == "the range `2px..1.99px/1px` runs backward"
  word = each("", "1", "1ms", "0px", "-1px", "1000000.01px", "1.005px")
  expect refusal_of("far={each("{word}..9px/1px", "1px..{word}/1px", "1px..9px/{word}")}")
    == refusal_of("far={word}")
  expect refusal_of("far=1px..9px/1px/1px").ends_with("but found `1px/1px`")
  expect refusal_of("far=1px/1px").ends_with("but found `1px/1px`")
}

test "there may be 1,000 combinations, and no more" {
  expect tried_by(each("far=1px..1000px/1px", "far=1px..125px/1px slow=1ms..7ms/1ms,1ms")).size
    == 1000
  options = each(
    "far=1px..1001px/1px",
    "far=1px..1000px/1px,1px",
    "far=1px..7px/1px slow=1ms..11ms/1ms askew=1deg..13deg/1deg",
    "far=1px,2px slow=0.01ms..86400000ms/0.01ms",
  )

  expect refusal_of(options) == "there are more than 1,000 combinations"
}
