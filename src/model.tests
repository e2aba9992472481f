// A slow, plain version of the rules, which calls none of the server's code. It keeps every result,
// and marks each excused day on a calendar as it passes. Day 0 is the first of a scene.

// Each combination differs from the first in one field. They're in the order that they're listed.
pub table Target | scene: Str | gpu: Str | driver: Str | quality: Str {
  fog            | "fog"      | "rtx"    | "551.23"    | "high"
  other_quality  | "fog"      | "rtx"    | "551.23"    | "low"
  other_driver   | "fog"      | "rtx"    | "560.94"    | "high"
  other_gpu      | "fog"      | "xe"     | "551.23"    | "high"
  other_scene    | "water"    | "rtx"    | "551.23"    | "high"
}

pub table Level | score: F64 {
  clean         | 0.0
  slight        | 0.1
  bad           | 0.5
}

pub data Policy {
  tolerance: F64 = 0.0,
  passes_to_trim: Int = 2,
  free_days: Int = 2,
  max_days: Int = 4,
}

pub data Result { build: Int, target: Target, score: F64, passed: Bool }
pub type End = day(Int) | release
pub data Extension { id: Text, end: End }

pub data Waiver {
  id: Text,
  targets: List<Target>,
  limit: F64,
  end: End,
  allowed_days: Int,
  pending: Extension? = none,
}

pub data Model {
  day: Int = 0,
  release: Int,
  build: Int = 0,
  policy: Policy = Policy {},
  results: List<Result> = [],
  retired: List<Target> = [],
  waivers: List<Waiver> = [],
  calendar: List<(Target, Int)> = [],
}

pub fn Model.day_of(self, end: End) -> Int {
  if end is :day(day) { day } else { @release }
}

// The worst result of each build that reported the target, oldest first.
fn Model.history(self, target: Target) -> List<Result> {
  var worst = List<Result>()
  for build in 0..=@build {
    own = @results.filter(result => result.build == build and result.target == target)
    if own.max_by(result => result.score) is some(highest) {
      worst.push(Result { ..highest, passed: own.all(result => result.passed) })
    }
  }

  worst
}

pub fn Model.latest(self, target: Target) -> Result {
  @history(target).last() else panic("each target is reported first")
}

pub fn Model.passes(self, target: Target) -> Int {
  var run = 0
  for result in @history(target) {
    run = if result.passed { run + 1 } else { 0 }
  }

  run
}

pub fn Model.waivers_for(self, target: Target) -> List<Waiver> {
  @waivers.filter(waiver => waiver.targets.has(target))
}

pub type Status = passing | excused | retired | blocking(reason: Text)

pub fn Model.status(self, target: Target) -> Status {
  if @retired.has(target) { return :retired }
  latest = @latest(target)
  if latest.passed { return :passing }

  holding = @waivers_for(target)
  if holding.is_empty() { return :blocking("no_waiver") }
  loose_enough = holding.filter(waiver => latest.score <= waiver.limit)
  if loose_enough.is_empty() { return :blocking("over_limit") }
  in_force = loose_enough.filter(waiver => @day < @day_of(waiver.end))
  if in_force.is_empty() { return :blocking("waiver_expired") }

  used = @calendar.count(mark => mark.0 == target and mark.1 < @day)
  if in_force.any(waiver => used < waiver.allowed_days) {
    :excused
  } else {
    :blocking("out_of_days")
  }
}

pub fn Model.excused_days(self, target: Target) -> Int { @calendar.count(mark => mark.0 == target) }

pub fn Model.mark_today(edit self) {
  for target in Target.all {
    if @status(target) is :excused { @calendar.push_unique((target, @day)) }
  }
}

pub fn Model.drop_ended_waivers(edit self) {
  @waivers = @waivers.filter(waiver => @day < @day_of(waiver.end) and not waiver.targets.is_empty())
}

pub fn Model.wait_until(edit self, day: Int) {
  while @day < day {
    @day += 1
    @mark_today()
  }
}

// Returns the targets that some waiver lost.
pub fn Model.report(edit self, build: Int, batch: [(Target, Level)]) -> List<Target> {
  for (target, level) in batch {
    @results.push(Result {
      build,
      target,
      score: level.score,
      passed: level.score <= @policy.tolerance,
    })

    @retired.retain(other => other != target)
  }

  var trimmed = List<Target>()
  for (target, _) in batch {
    if @passes(target) < @policy.passes_to_trim or @waivers_for(target).is_empty() { continue }
    for edit waiver in @waivers { waiver.targets.retain(other => other != target) }
    trimmed.push(target)
  }

  trimmed
}
