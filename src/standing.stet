// What clients are told about one combination on one day.
import json { Json }
import time { DayNumber }
import ./combination { Combination, Record }
import ./ledger
import ./policy { Score }
import ./state { State }
import ./takeover
import ./terms { Verdict }

pub type Status = passing | excused | blocking | retired

pub data Standing {
  combination: Combination,
  status: Status,
  reason: Verdict?,  // Why it's blocking.
  score: Score?,
  consecutive_passes: Int,
  excused_days: Int,
  replaces: List<Combination>,
  waivers: List<Text>,
}

pub Standing is Json { writes_null = true }

// The rule for blocking, in terms of the stored rows.
pub spec fn blocks(state: State, combination: Combination, record: Record, day: DayNumber) -> Bool {
  latest = record.history.latest() else return false
  if record.is_retired or latest.passed { return false }
  days_used = ledger.tally_on(state, combination, record, day).days_before
  not any id: Text {
    state.holds.row((id, combination)) == some(:held)
      and state.waivers.row(id) is some(waiver)
      and latest.score <= waiver.terms.limit
      and day < waiver.terms.expires_on
      and days_used < waiver.terms.allowance
  }
}

// Whether a combination blocks depends only on its record, and the terms of the waivers that hold
// it.
pub proof fn blocks_alike(
  one: State,
  other: State,
  combination: Combination,
  record: Record,
  day: DayNumber,
) {
  require every id: Text {
    one.holds.row((id, combination)) == other.holds.row((id, combination))
      and identical(one.waivers.row(id)?.terms, other.waivers.row(id)?.terms)
  }

  claim if is_blocking(one, combination, record, day) returns first
      and is_blocking(other, combination, record, day) returns second {
    first == second
  }
}

// This is much cheaper than `of`, for going through every failure.
pub fn is_blocking(state: State, combination: Combination, record: Record, day: DayNumber) -> Bool {
  claim result == blocks(state, combination, record, day)

  terms = ledger.terms_of(state, ledger.waivers_holding(state, combination))
  record.blocking_reason(day, terms) is not none
}

// For a later day, this supposes that no score or waiver changes until then.
pub fn of(state: State, combination: Combination, record: Record, day: DayNumber) -> Standing {
  claim (result.status is :blocking) == blocks(state, combination, record, day)
  claim (result.status is :blocking | :excused) == record.is_failing()

  // A client is never shown less than the saved count.
  claim result.excused_days >= record.tally.total()

  waivers = ledger.waivers_holding(state, combination)
  terms = ledger.terms_of(state, waivers)
  reason = record.blocking_reason(day, terms)
  Standing {
    combination,
    status: if reason is not none {
      :blocking
    } else if record.is_failing() {
      :excused
    } else if record.is_retired {
      :retired
    } else {
      :passing
    },
    reason,
    score: record.history.latest()?.score,
    consecutive_passes: record.history.consecutive_passes(),
    excused_days: record.tally_on(day, terms).total(),
    replaces: takeover.taken_over_from(state, combination),
    waivers,
  }
}
