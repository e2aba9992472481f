// When a waiver is asked to end.
import error
import json { Json }
import time { Date, DayNumber }
import ./name { Name }
import ./state { State }

pub type Until = date(Date) | milestone(Name)
pub Until is Json

// The first day that's no longer covered. Fails unless that's still to come.
pub fn Until.expiry(self, state: State, today: DayNumber) -> DayNumber {
  end = match self {
    :date(date) => date
    :milestone(name) => state.milestones.get(name)?.date
      else fail error.conflict("there's no such milestone", code: "unknown_milestone")
  }

  error.check(end.day_number() > today, "until must be after today", code: "past_date")
  end.day_number()
}

pub fn Until.milestone_name(self) -> Text? {
  if self is :milestone(name) { name } else { none }
}
