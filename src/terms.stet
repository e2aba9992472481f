// What a waiver grants, and what that means for a failing combination on one day.
import json { Json }
import time { DayNumber }
import ./policy { Allowance, Score }

pub data Terms {
  limit: Score,           // The worst score that it covers.
  expires_on: DayNumber,  // The first day that it no longer covers.
  allowance: Allowance,   // It stops once a combination has had this many days, under any waivers.
}

// Whether the two could only be told apart after that day.
pub fn Terms.is_same_through(self, other: Terms, day: DayNumber) -> Bool {
  @limit == other.limit
    and @allowance == other.allowance
    and min(@expires_on, day + 1) == min(other.expires_on, day + 1)
}

pub type Verdict = excused | out_of_days | waiver_expired | over_limit | no_waiver
pub Verdict is Json

// One waiver has to meet all three conditions. Two can't pool one's limit and the other's time.
pub spec fn is_excused(waivers: [Terms], score: Score, day: Int, days_before: Int) -> Bool {
  any terms in waivers {
    score <= terms.limit and day < terms.expires_on and days_before < terms.allowance
  }
}

// Judges a failing score, where the combination had `days_before` excused days before `day`. If it
// isn't excused, the reason is that of the waiver that came closest.
pub fn judge(waivers: [Terms], score: Score, day: DayNumber, days_before: Int) -> Verdict {
  claim (result is :excused) == is_excused(waivers, score, day, days_before)

  // **Nothing worse than the limit.**
  claim if every terms in waivers { score > terms.limit } { result is not :excused }

  var closest: Verdict = if waivers.is_empty() { :no_waiver } else { :over_limit }
  for terms in waivers {
    if score > terms.limit { continue }
    if day >= terms.expires_on {
      if closest is :over_limit { closest = :waiver_expired }
    } else if days_before >= terms.allowance {
      closest = :out_of_days
    } else {
      return :excused
    }
  }

  closest
}
