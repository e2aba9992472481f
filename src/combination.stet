// One image test on one kind of hardware, and what's remembered about it.
import json { Json }
import time { DayNumber }
import server/store
import ./history { History }
import ./name { Name }
import ./policy { Score }
import ./tally { Tally }
import ./terms { Terms, Verdict, is_excused, judge }

pub data Combination { scene: Name, gpu: Name, driver: Name, quality: Name }
pub Combination is Json, Ordered

// A record is never removed, so that its count is kept.
pub data Record {
  history: History = History(),
  tally: Tally,
  is_retired: Bool = false,    // It isn't tested any more.
  is_forgotten: Bool = false,  // It's left out of every list and waiver.
} where is_retired or not is_forgotten

pub data RecordIndexes { is_failing: store.Index<Bool>, is_retired: store.Index<Bool> }

pub RecordIndexes is store.Indexes<Combination, Record> {
  fn add_keys(edit self, _combination: Combination, record: Record) {
    if record.is_failing() { @is_failing.add(true) }
    if record.is_retired { @is_retired.add(true) }
  }
}

// The latest score, if it was a failure and the combination is still tested.
pub fn Record.failing_score(self) -> Score? {
  if @is_retired { none } else { @history.failing_score() }
}

pub fn Record.is_failing(self) -> Bool { @failing_score() is not none }

pub fn Record.tally_on(self, day: DayNumber, waivers: [Terms]) -> Tally {
  @tally.as_of(day, @failing_score(), waivers)
}

// Why the combination blocks on that day, or none if it doesn't.
pub fn Record.blocking_reason(self, day: DayNumber, waivers: [Terms]) -> Verdict? {
  // **Nothing is hidden,** and nothing blocks without cause.
  claim (result is not none)
    == (not @is_retired
      and @history.latest() is some(latest)
      and not latest.passed
      and not is_excused(waivers, latest.score, day, @tally_on(day, waivers).days_before))

  // A failure is never let through on a day that isn't counted.
  claim if result is none and @is_failing() { @tally_on(day, waivers).counts_day }

  score = try @failing_score()
  verdict = judge(waivers, score, day, @tally_on(day, waivers).days_before)
  if verdict is :excused { none } else { verdict }
}
