import ./samples { Small }

type Class = Int where 1 <= it <= 2

// Everyone's share of `count` steps.
fn shares(runs: [Run], count: Int) -> List<Int> {
  rank = first_refused(runs, count)
  runs.map(run => Int(run.share_at(rank)))
}

fn whole_runs(claimants: [(Int, Int)]) -> List<Run> {
  List.filled_by(claimants.size, who => {
    (priority, pooled) = claimants[who]
    Run { claimant: Claimant { priority, pooled, who }, low: 0, high: pooled }
  })
}

test "an earlier priority is served in full first" {
  expect shares(whole_runs([(10, 20), (9, 30), (10, 40), (11, 1)]), 60) == [10, 30, 20, 0]
}

test "a tie goes to the larger result, and then to whoever is listed first" {
  expect shares(whole_runs([(1, 10), (1, 30), (1, 60)]), 45) == [4, 14, 27]
  expect shares(whole_runs([(1, 5), (1, 5), (1, 5)]), 4) == [2, 1, 1]
}

test "fractions are compared exactly, however large the results" {
  large = 2_000_000_000_000_000_000
  expect shares(whole_runs([(1, large), (1, large + 1)]), 2 * large) == [large, large]
  expect shares(whole_runs([(1, large), (1, large + 1)]), large) == [large / 2, large / 2]
  expect shares(whole_runs([(1, 1), (1, 2 * large)]), large) == [0, large]
  expect shares(whole_runs([(1, 1), (1, 2 * large)]), large + 1) == [1, large]
}

test "any runs' steps come in the order that sorting them gives" (
  sketches: List<(Class, Small, Small, Small)>,
) {
  var runs = List<Run>(), steps = List<(Int, F64, Int, Int)>()
  for who, (priority, a, b, c) in sketches {
    [low, high, pooled] = [a, b, c].sorted() else panic("there are three")
    runs.push(Run { claimant: Claimant { priority, pooled, who }, low, high })
    for handed in low..high {
      steps.push((priority, (F64(handed) + 0.5) / F64(pooled), -pooled, who))
    }
  }

  var expected = runs.map(run => Int(run.low))
  for count, step in steps.sorted_by(step => step) {
    expect shares(runs, count) == expected
    expected[step.3] += 1
  }
}
