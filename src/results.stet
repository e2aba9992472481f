// Build machines report their difference scores here.
import json { Json }
import time { DayNumber }
import server/http { Request, Response, SignedIn }
import server/verbs { Verbs }
import ./access
import ./changes
import ./combination { Combination, Record }
import ./history { Outcome }
import ./ledger
import ./name { Name }
import ./policy { Score }
import ./quota
import ./state { State, database }
import ./takeover
import ./waiver

pub fn add_routes(edit router: http.Router<Text>) {
  // allow(mass-assignment): a Combination is only a key, and the sender chooses all of it.
  router.with(access.machines_only, group => group.write("POST /builds/:name/results", submit))
}

pub data Result is Json { combination: Combination, score: Score }
type Batch = List<Result> where 1 <= it.size <= 1_000
data Submission is Json { results: Batch }

// `superseded` counts the results whose combination already had one from a later build. It's how a
// machine that reuses an old build's name finds out.
pub data Receipt is Json {
  passed: Int = 0,
  failed: Int = 0,
  superseded: Int = 0,
  trimmed: List<Combination> = [],
}

fn submit(machine: SignedIn<Text>, request: Request, name: Name, sent: Submission) -> Response {
  database.write(request, machine, (state, tx) => {
    today = ledger.day_of(tx.now)
    http.json_of(200, receive(edit state, name, sent.results, today, quota.max_combinations))
  })
}

// `limit` is the quota, which tests make small.
pub fn receive(
  edit state: State,
  name: Str,
  results: [Result],
  today: DayNumber,
  limit: Int,
) -> Receipt {
  before = copy state
  named = results.map(result => result.combination)
  build = build_number(edit state, name)
  var receipt = save(edit state, build, results, today)
  takeover.after_batch(before, edit state, newly_listed(before, state, named), today)
  quota.check_batch(before, state, limit)

  // This waits for the whole batch, which may name a combination twice.
  receipt.trimmed = waiver.trim(edit state, named, today)
  receipt
}

// Those that are new, or are back from being forgotten, once each.
fn newly_listed(before: State, after: State, named: [Combination]) -> List<Combination> {
  Set.of(named.filter(it => not ledger.is_listed(before, it) and ledger.is_listed(after, it)))
    .keys()
}

fn save(edit state: State, build: Int, results: [Result], today: DayNumber) -> Receipt {
  // **No failure goes unrecorded,** wherever it comes in the batch.
  claim every sent in results {
    if sent.score > state.policy.tolerance { records_failure(state, build, sent) }
  }

  // **A combination comes back exactly when its latest result changes.**
  claim every key: Combination { is_back_for_news(old state, state, key) }

  // A new build decides how each combination that it names stands, and leaves the others alone.
  claim every key: Combination { follows_batch(old state, state, build, results, key) }

  claim saves_fairly(old state, state)

  // This is done once for the batch. If it were done for each result, a score that a later one in
  // the batch overrules could count as an excused day.
  ledger.settle(edit state, results.map(result => result.combination), today)

  var receipt = Receipt {}
  for at, result in results {
    invariant every key: Combination { follows_batch(old state, state, build, results[..at], key) }
    invariant saves_fairly(old state, state)

    passed = result.score <= state.policy.tolerance
    outcome = Outcome { build, score: result.score, passed }
    history = ledger.add_outcome(edit state, result.combination, outcome, today)
    latest = history.latest() else panic("it has just been given a result")
    if passed { receipt.passed += 1 } else { receipt.failed += 1 }
    if latest.build > build { receipt.superseded += 1 }
  }

  receipt
}

// What the stored rules need of a batch: nothing is lost, only a later build improves on a result,
// and each new pass is within the tolerance.
spec fn saves_fairly(before: State, after: State) -> Bool {
  ledger.loses_nothing(before, after)
    and (every key: Combination {
      if before.records.row(key) is some(earlier) {
        after.records.row(key) is some(later)
          and changes.keeps_latest(earlier.history, later.history)
      }
    })
    and (every key: Combination {
      if after.records.row(key) is some(later) {
        changes.passes_are_within(after.policy.tolerance, before.records.row(key), later)
      }
    })
}

// The failure breaks any run of passes. It's also the latest result, unless a later build has one.
spec fn records_failure(state: State, build: Int, sent: Result) -> Bool {
  state.records.row(sent.combination) is some(record)
    and record.history.accounts_for_failure(build)
    and record.history.latest() is some(latest)
    and (latest.build > build
      or (latest.build == build and not latest.passed and latest.score >= sent.score))
}

spec fn latest_of(state: State, key: Combination) -> Outcome? {
  (try state.records.row(key)).history.latest()
}

spec fn is_back_for_news(before: State, after: State, key: Combination) -> Bool {
  later = after.records.row(key) else return true
  if before.records.row(key) is some(earlier) and latest_of(after, key) == latest_of(before, key) {
    later.is_retired == earlier.is_retired and later.is_forgotten == earlier.is_forgotten
  } else {
    not later.is_retired and not later.is_forgotten
  }
}

// If the build is new to the combination, its latest result is its worst score in the batch, and
// that's a pass just if it's within the tolerance.
spec fn follows_batch(
  before: State,
  after: State,
  build: Int,
  batch: [Result],
  key: Combination,
) -> Bool {
  if every sent in batch { sent.combination != key } {
    return identical(latest_of(after, key), latest_of(before, key))
  }

  if latest_of(before, key) is some(was) and was.build >= build { return true }
  latest_of(after, key) is some(latest)
    and latest.build == build
    and latest.passed == (latest.score <= before.policy.tolerance)
    and (any sent in batch { sent.combination == key and sent.score == latest.score })
    and (every sent in batch { sent.combination != key or sent.score <= latest.score })
}

// The server numbers builds itself. If machines did, one mistyped number could stay the newest
// forever, and hide every failure after it.
fn build_number(edit state: State, name: Str) -> Int {
  if state.builds.get(name) is some(number) { return number }
  next = state.builds.size()
  state.builds.insert(name, next)
  next
}
