// A combination's most recent results, which say whether it's failing and whether it has recovered.
import server/store
import ./policy { RunLength, Score, longest_run }

// Builds are numbered in the order that the server first heard of them.
pub data Outcome { build: Int, score: Score, passed: Bool }

pub type History { pub readonly outcomes: List<Outcome> = [] }
  // Newest first, and one for each build, so that a retry can't count as another pass.
  claim every i in 1..@outcomes.size { @outcomes[i - 1].build > @outcomes[i].build }

pub History is store.Row

pub fn History.new() -> History { History {} }

// The result that says how the combination stands, or none if no build has reported it.
pub fn History.latest(self) -> Outcome? {
  // The rules and other claims call this too, so it's pinned down here.
  claim (result is none) == @outcomes.is_empty()
  claim if result is some(newest) {
    @outcomes.has(newest) and every other in @outcomes { other.build <= newest.build }
  }

  @outcomes.first()
}

// Results may arrive late or twice. A build that reports twice keeps its worse result.
pub fn History.record(edit self, outcome: Outcome) {
  // A result for the newest build always shows, and is never made to look better than it was.
  claim if (old @outcomes).all(earlier => earlier.build <= outcome.build) {
    @latest() is some(latest)
      and latest.build == outcome.build
      and latest.score >= outcome.score
      and (outcome.passed or not latest.passed)
  }

  // Only a later build can clear a failure or lower its score.
  claim if (old self).latest() is some(was) and outcome.build <= was.build {
    @latest() is some(latest) and latest.score >= was.score and (was.passed or not latest.passed)
  }

  // No pass is made up: each was there before, or is this result.
  claim every kept in @outcomes {
    if kept.passed {
      (kept.build != outcome.build or outcome.passed)
        and (kept.build == outcome.build or (old @outcomes).has(kept))
    }
  }

  // A pass never takes on a failure's score.
  claim every kept in @outcomes {
    if kept.passed {
      (old @outcomes).has(kept) or (outcome.passed and kept.score == outcome.score)
    }
  }

  // A late result doesn't displace the latest.
  claim if (old self).latest() is some(was) {
    @latest() is some(latest) and latest.build == max(was.build, outcome.build)
  }

  // No failure is lost, however late it arrives.
  claim if not outcome.passed { @accounts_for_failure(outcome.build) }
  claim every build: Int {
    if (old self).accounts_for_failure(build) { @accounts_for_failure(build) }
  }

  at = @outcomes.find_where(known => known.build <= outcome.build) else @outcomes.size
  if at < @outcomes.size and @outcomes[at].build == outcome.build {
    if outcome.score > @outcomes[at].score { @outcomes[at].score = outcome.score }
    if not outcome.passed { @outcomes[at].passed = false }
  } else {
    @outcomes.insert(at, outcome)
    @outcomes.truncate(longest_run)
  }
}

// That build is listed as failed, or else is older than any run that a policy can ask for.
pub spec fn History.accounts_for_failure(self, build: Int) -> Bool {
  (any outcome in @outcomes { outcome.build == build and not outcome.passed })
    or (@outcomes.size >= longest_run and @outcomes[longest_run - 1].build > build)
}

// The latest score, if it was a failure.
pub fn History.failing_score(self) -> Score? {
  latest = try @latest()
  if latest.passed { none } else { latest.score }
}

// Whether the latest result is from an earlier build than the other's latest.
pub fn History.ends_before(self, other: History) -> Bool {
  @latest() is some(own) and other.latest() is some(theirs) and own.build < theirs.build
}

pub fn History.consecutive_passes(self) -> Int {
  @outcomes.find_where(outcome => not outcome.passed) else @outcomes.size
}

pub fn History.has_recovered(self, required: RunLength) -> Bool {
  claim result == (@outcomes.size >= required and every i in 0..required { @outcomes[i].passed })

  // What is failing now has never recovered.
  claim if result { @failing_score() is none }

  // The whole run comes after every failure.
  claim every failed: Int {
    if result and @accounts_for_failure(failed) {
      every i in 0..required { @outcomes[i].build > failed }
    }
  }

  @consecutive_passes() >= required
}
