import random
import ./model

test "the tally matches the model's" (seed: u64) {
  var rng = random.new(seed)
  readings: List<Text> = ["tap", "drag", "tap drag", "(nothing)", "drag (cancelled)"]
  results = List.filled_by(rng.below(40), number => {
    model.Result {
      trace: "trace {number % 30}",
      meant: if rng.below(5) == 0 { none } else { readings[rng.below(4)] },
      read_as: readings[rng.below(5)],
    }
  })

  marked = results.filter_map(each => {
    meant = try each.meant
    Mark { trace: each.trace, meant, read_as: each.read_as, is_right: each.read_as == meant }
  })

  expect tally(marked, results.size) == model.tally(results)
}
