// A slow, plain version of the rules, which calls none of the server's code. It keeps every result,
// and marks each excused day on a calendar as it passes. Day 0 is the first of a scene.

// A story begins with the first five, which each differ from fog in one field. The rest are for
// stories with replacements.
pub table Target | scene: Str | gpu: Str | driver: Str | quality: Str {
  fog            | "fog"      | "rtx"    | "551.23"    | "high"
  other_quality  | "fog"      | "rtx"    | "551.23"    | "low"
  other_driver   | "fog"      | "rtx"    | "560.94"    | "high"
  other_gpu      | "fog"      | "xe"     | "551.23"    | "high"
  other_scene    | "water"    | "rtx"    | "551.23"    | "high"
  fog_572        | "fog"      | "rtx"    | "572.16"    | "high"
  low_560        | "fog"      | "rtx"    | "560.94"    | "low"
  xe_560         | "fog"      | "xe"     | "560.94"    | "high"
  xe_572         | "fog"      | "xe"     | "572.16"    | "high"
  xe_mist_560    | "mist"     | "xe"     | "560.94"    | "high"
  mist_551       | "mist"     | "rtx"    | "551.23"    | "high"
  mist_560       | "mist"     | "rtx"    | "560.94"    | "high"
  mist_572       | "mist"     | "rtx"    | "572.16"    | "high"
  water_560      | "water"    | "rtx"    | "560.94"    | "high"
  water_572      | "water"    | "rtx"    | "572.16"    | "high"
}

pub const first_targets = 5

// In the order that the server lists them.
pub fn in_order(targets: [Target]) -> List<Target> {
  targets.sorted_by(target => (target.scene, target.gpu, target.driver, target.quality))
}

// No scene is named like a driver, so the names say which field it's for.
pub data Replacement { from: Text, to: Text, gpu: Text? }

pub table Level | score: F64 {
  clean         | 0.0
  slight        | 0.1
  bad           | 0.5
}

pub data Policy {
  tolerance: F64 = 0.0,
  passes_to_trim: Int = 2,
  free_days: Int = 2,
  max_days: Int = 4,
}

pub data Result { build: Int, target: Target, score: F64, passed: Bool }
pub type End = day(Int) | release
pub data Extension { id: Text, end: End }

pub data Waiver {
  id: Text,
  targets: List<Target>,
  limit: F64,
  end: End,
  allowed_days: Int,
  pending: Extension? = none,
  trimmed: List<Target> = [],
}

pub data Model {
  day: Int = 0,
  release: Int,
  build: Int = 0,
  policy: Policy = Policy {},
  results: List<Result> = [],
  retired: List<Target> = [],
  forgotten: List<Target> = [],
  waivers: List<Waiver> = [],
  calendar: List<(Target, Int)> = [],
  in_play: Int = first_targets,  // How many of the targets the story uses.
  replacements: List<Replacement> = [],
  takeovers: List<(Target, Target)> = [],  // Each successor, with a predecessor.
}

pub fn Model.reported(self) -> List<Target> {
  in_order(Target.all.filter(target => @results.any(result => result.target == target)))
}

pub fn Model.listed(self) -> List<Target> {
  @reported().filter(target => not @forgotten.has(target))
}

pub fn Model.day_of(self, end: End) -> Int {
  if end is :day(day) { day } else { @release }
}

// The worst result of each build that reported the target, oldest first.
fn Model.history(self, target: Target) -> List<Result> {
  var worst = List<Result>()
  for build in 0..=@build {
    own = @results.filter(result => result.build == build and result.target == target)
    if own.max_by(result => result.score) is some(highest) {
      worst.push(Result { ..highest, passed: own.all(result => result.passed) })
    }
  }

  worst
}

pub fn Model.latest(self, target: Target) -> Result {
  @history(target).last() else panic("each target is reported first")
}

pub fn Model.passes(self, target: Target) -> Int {
  var run = 0
  for result in @history(target) {
    run = if result.passed { run + 1 } else { 0 }
  }

  run
}

pub fn Model.waivers_for(self, target: Target) -> List<Waiver> {
  @waivers.filter(waiver => waiver.targets.has(target))
}

pub type Status = passing | excused | retired | blocking(reason: Text)

pub fn Model.status(self, target: Target) -> Status {
  if @retired.has(target) { return :retired }
  latest = @latest(target)
  if latest.passed { return :passing }

  holding = @waivers_for(target)
  if holding.is_empty() { return :blocking("no_waiver") }
  loose_enough = holding.filter(waiver => latest.score <= waiver.limit)
  if loose_enough.is_empty() { return :blocking("over_limit") }
  in_force = loose_enough.filter(waiver => @day < @day_of(waiver.end))
  if in_force.is_empty() { return :blocking("waiver_expired") }

  used = @past_days(target).size
  if in_force.any(waiver => used < waiver.allowed_days) {
    :excused
  } else {
    :blocking("out_of_days")
  }
}

fn Model.past_days(self, target: Target) -> List<Int> {
  @calendar.filter(mark => mark.0 == target and mark.1 < @day).map(mark => mark.1)
}

pub fn Model.excused_days(self, target: Target) -> Int { @calendar.count(mark => mark.0 == target) }

pub fn Model.mark_today(edit self) {
  for target in @reported() {
    if @status(target) is :excused { @calendar.push_unique((target, @day)) }
  }
}

pub fn Model.drop_ended_waivers(edit self) {
  @waivers = @waivers.filter(waiver => @day < @day_of(waiver.end) and not waiver.targets.is_empty())
}

pub fn Model.wait_until(edit self, day: Int) {
  while @day < day {
    @day += 1
    @mark_today()
  }
}

// Whether it's from a later build, or is worse in the same one.
fn Result.is_news_after(self, latest: Result) -> Bool {
  is_worse = @score > latest.score or (latest.passed and not @passed)
  @build > latest.build or (@build == latest.build and is_worse)
}

// Returns the targets that some waiver lost.
pub fn Model.report(edit self, build: Int, batch: [(Target, Level)]) -> List<Target> {
  before = copy self
  for (target, level) in batch {
    result = Result { build, target, score: level.score, passed: level.score <= @policy.tolerance }
    if @retired.has(target) and result.is_news_after(@latest(target)) {
      @retired.retain(other => other != target)
      @forgotten.retain(other => other != target)
    }

    @results.push(result)
  }

  for target in @listed().filter(target => not before.listed().has(target)) {
    @take_over(before, target, before.predecessors(target, @replacements))
  }

  var trimmed = List<Target>()
  for (target, _) in batch {
    if @passes(target) < @policy.passes_to_trim or @waivers_for(target).is_empty() { continue }
    for edit waiver in @waivers {
      if waiver.targets.has(target) { waiver.trimmed.push(target) }
      waiver.targets.retain(other => other != target)
    }

    trimmed.push(target)
  }

  trimmed
}

// The scenes and drivers that these replacements lead back to from those, on this card.
fn led_back(from: [(Text, Text)], gpu: Str, by: [Replacement]) -> List<(Text, Text)> {
  var reached = List<(Text, Text)>()
  for replacement in by.filter(replacement => (replacement.gpu else gpu) == gpu) {
    for (scene, driver) in from {
      if scene == replacement.to { reached.push_unique((replacement.from, driver)) }
      if driver == replacement.to { reached.push_unique((scene, replacement.from)) }
    }
  }

  reached
}

// Each with the fewest replacements that lead back to it.
fn Model.predecessors(self, target: Target, first: [Replacement]) -> Map<Target, Int> {
  alike = @reported().filter(other => other.gpu == target.gpu and other.quality == target.quality)
  var found = Map<Target, Int>()
  var reached = led_back([(target.scene, target.driver)], target.gpu, first)

  // There are nine pairs of a scene and a driver, so a longer way back only repeats itself.
  for distance in 1..=9 {
    for other in alike.filter(other => reached.has((other.scene, other.driver))) {
      if other != target and not found.has(other) { found[other] = distance }
      if not @forgotten.has(other) { reached.retain(pair => pair != (other.scene, other.driver)) }
    }

    reached = led_back(reached, target.gpu, @replacements)
  }

  found
}

fn Model.take_over(edit self, before: Model, target: Target, predecessors: Map<Target, Int>) {
  listed = predecessors.filter((other, _) => not before.forgotten.has(other))
  nearest = listed.filter((_, distance) => listed.all((_, other) => distance <= other)).keys()
  for at, waiver in before.waivers {
    has_trimmed = waiver.trimmed.any(other => other == target or nearest.has(other))
    if nearest.any(other => waiver.targets.has(other)) and not has_trimmed {
      @waivers[at].targets.push_unique(target)
    }
  }

  for predecessor, _ in predecessors {
    @takeovers.push_unique((target, predecessor))
    if before.past_days(predecessor).size > @past_days(target).size {
      today = @day
      @calendar.retain(mark => mark.0 != target or mark.1 == today)
      @calendar += before.past_days(predecessor).map(day => (target, day))
    }

    if before.calendar.has((predecessor, @day)) { @calendar.push_unique((target, @day)) }
    if @latest(predecessor).build < @latest(target).build { @retired.push(predecessor) }
  }
}

// Returns how many targets took over, or none if it's refused because there's nothing to replace.
pub fn Model.declare(edit self, replacement: Replacement) -> Int? {
  on_card = @reported().filter(target => (replacement.gpu else target.gpu) == target.gpu)
  if not on_card.any(target => [target.scene, target.driver].has(replacement.from)) { return none }

  @replacements.push(replacement)
  before = copy self
  var handed_over = 0
  for target in before.listed() {
    predecessors = before.predecessors(target, [replacement])
    if not predecessors.is_empty() { handed_over += 1 }
    @take_over(before, target, predecessors)
  }

  handed_over
}

pub fn Model.replaces(self, target: Target) -> List<Target> {
  in_order(@takeovers.filter(pair => pair.0 == target).map(pair => pair.1))
}

// Returns how many it forgot. Their results and their days stay.
pub fn Model.forget(edit self, driver: Str) -> Int {
  gone = @listed().filter(target => target.driver == driver and @retired.has(target))
  @forgotten += gone
  for edit waiver in @waivers {
    waiver.targets.retain(target => not gone.has(target))
    waiver.trimmed.retain(target => not gone.has(target))
  }

  gone.size
}
