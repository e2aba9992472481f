// What clients are told about one combination on one day.
import json { Json }
import time { DayNumber }
import ./combination { Combination, Record }
import ./ledger
import ./policy { Score }
import ./state { State }
import ./terms { Verdict }

pub type Status = passing | excused | blocking | retired

pub data Standing {
  combination: Combination,
  status: Status,
  reason: Verdict?,  // Why it's blocking.
  score: Score?,
  consecutive_passes: Int,
  excused_days: Int,
  waivers: List<Text>,
}

pub Standing is Json { writes_null = true }

// For a later day, this supposes that no score or waiver changes until then.
pub fn of(state: State, combination: Combination, record: Record, day: DayNumber) -> Standing {
  waivers = ledger.waivers_holding(state, combination)
  terms = ledger.terms_of(state, waivers)
  reason = record.blocking_reason(day, terms)
  Standing {
    combination,
    status: if reason is not none {
      :blocking
    } else if record.is_failing() {
      :excused
    } else if record.is_retired {
      :retired
    } else {
      :passing
    },
    reason,
    score: record.history.outcomes.first()?.score,
    consecutive_passes: record.history.consecutive_passes(),
    excused_days: record.tally_on(day, terms).total(),
    waivers,
  }
}
