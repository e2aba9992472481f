fn history_of(results: [(Int, Bool)]) -> History {
  var history = History()
  for (build, passed) in results {
    history.record(Outcome { build, score: if passed { 0.0 } else { 0.5 }, passed })
  }

  history
}

test "a failure ends a run of passes" {
  history = history_of([(1, true), (2, false), (3, true), (4, true)])
  expect history.has_recovered(2) and not history.has_recovered(3)
  expect not History().has_recovered(1)
}

test "a retry isn't another pass, and doesn't erase a failure" {
  expect history_of([(1, true), (1, true), (1, true)]).consecutive_passes() == 1
  expect history_of([(1, false), (1, true)]).failing_score() == some(0.5)
}

test "a late result takes its own build's place" {
  expect history_of([(2, false), (1, true)]).failing_score() == some(0.5)
  expect history_of([(1, true), (3, true), (2, false)]).consecutive_passes() == 1
}

test "the longest run that a policy can ask for is kept" {
  history = history_of(List.filled_by(50, build => (build, build != 29)))
  expect history.has_recovered(longest_run) and history.outcomes.size == longest_run
}

type Build = Int where 0 <= it < 30

test "the run doesn't depend on the order of arrival" (results: List<(Build, Bool)>) {
  var run = 0
  for build in reverse 0..30 {
    if results.has((build, false)) { break }
    if results.has((build, true)) { run += 1 }
  }

  history = history_of(results.map(((build, passed)) => (Int(build), passed)))
  expect history.consecutive_passes() == min(run, longest_run)
}
