// A combination's count of excused days. It belongs to the combination and names no waiver, so
// nothing that's done to a waiver can reset it.
//
// A day counts if the combination was failing and excused at any time in it. Days are counted when
// they're next needed, so those on which the server was down count too.
import time { DayNumber }
import server/store
import ./policy { Score }
import ./terms { Terms, is_excused, judge }

// The count as of `day`.
pub type Tally {
  pub readonly day: DayNumber,
  pub readonly days_before: Size = 0,
  pub readonly counts_day: Bool = false,
}

pub Tally is store.Row

pub fn Tally.new(day: DayNumber) -> Tally { Tally { day } }

pub fn Tally.total(self) -> Int {
  @days_before + if @counts_day { 1 } else { 0 }
}

// The count as of `day`, if this failing score and these waivers have stood since this one was
// taken. If the clock has been set back, the count stays, and goes on from the earlier day.
pub fn Tally.as_of(self, day: DayNumber, failing: Score?, waivers: [Terms]) -> Tally {
  claim result.day == day

  // **Never reset,** whatever the waivers are.
  claim result.total() >= @total()

  // **A day counts once,** however many waivers overlap.
  claim result.total() <= @days_before + 1 + max(day - @day, 0)

  // **Not forever.** However long anyone waits, the count only grows as far as some waiver allows.
  claim result.total() == @total() or any terms in waivers { result.total() <= terms.allowance }

  claim if failing is none { result.total() == @total() }

  // It's the same as going through the calendar.
  claim if failing is some(score) and day > @day {
    first = if @counts_day or is_excused(waivers, score, @day, @days_before) { 1 } else { 0 }
    result.days_before == count_each_day(waivers, score, @day + 1, day, @days_before + first)
      and result.counts_day == is_excused(waivers, score, day, result.days_before)
  }

  claim if failing is some(score) and day <= @day {
    result.days_before == @days_before
      and result.counts_day == (@counts_day or is_excused(waivers, score, day, @days_before))
  }

  if day <= @day { return Tally { ..self, day }.judged(failing, waivers) }

  counted = @judged(failing, waivers).total()
  between = if failing is some(score) {
    excused_run(waivers, score, @day + 1, day, counted)
  } else {
    0
  }

  Tally { day, days_before: counted + between }.judged(failing, waivers)
}

// The count of a combination that takes over from another.
pub fn Tally.merged(self, other: Tally) -> Tally {
  require other.day == @day
  claim result.day == @day

  // **No fresh start,** and never the sum.
  claim max(@total(), other.total()) <= result.total() <= max(@days_before, other.days_before) + 1

  Tally {
    day: @day,
    days_before: max(@days_before, other.days_before),
    counts_day: @counts_day or other.counts_day,
  }
}

// Saving a count on the way, as every change does, makes no difference to a later day's.
pub proof fn settling_changes_nothing(
  tally: Tally,
  saved_on: DayNumber,
  day: DayNumber,
  failing: Score?,
  waivers: [Terms],
) {
  require tally.day <= saved_on <= day
  claim if tally.as_of(saved_on, failing, waivers) returns saved
      and saved.as_of(day, failing, waivers) returns in_two_steps
      and tally.as_of(day, failing, waivers) returns at_once {
    in_two_steps == at_once
  }
}

// Counts the tally's own day, if that's excused.
fn Tally.judged(self, failing: Score?, waivers: [Terms]) -> Tally {
  excused = failing is some(score) and judge(waivers, score, @day, @days_before) is :excused
  Tally { ..self, counts_day: @counts_day or excused }
}

// How many of the days `first..end` are excused. Waivers only run out as time passes, so those days
// are an unbroken run from `first`, as long as the waiver that lasts longest.
fn excused_run(waivers: [Terms], score: Score, first: Int, end: Int, counted: Int) -> Int {
  claim counted + result == count_each_day(waivers, score, first, end, counted)

  var longest = 0
  for terms in waivers {
    if score <= terms.limit {
      longest = max(longest, min(min(terms.expires_on, end) - first, terms.allowance - counted))
    }
  }

  longest
}

// The count after the days `first..end`, taken one at a time.
spec fn count_each_day(waivers: [Terms], score: Score, first: Int, end: Int, counted: Int) -> Int {
  decreases max(end - first, 0)
  claim counted <= result <= counted + max(end - first, 0)
  claim result == counted or is_excused(waivers, score, first + (result - counted) - 1, result - 1)
  claim result - counted >= end - first
    or not is_excused(waivers, score, first + (result - counted), result)

  if end <= first { return counted }
  before = count_each_day(waivers, score, first, end - 1, counted)
  if is_excused(waivers, score, end - 1, before) { before + 1 } else { before }
}
