// A slow, plain version of the rules, which calls none of the server's code. It keeps every result,
// and marks each excused day on a calendar as it passes. Day 0 is the first of a scene.
pub const free_days = 2
pub const max_days = 4
pub const passes_to_trim = 2

pub type Scene = fog | water

pub table Level | score: F64 {
  clean         | 0.0
  slight        | 0.1
  bad           | 0.5
}

pub data Waiver {
  id: Text,
  scenes: List<Scene>,
  limit: F64,
  ends: Int,
  follows_release: Bool,
  is_approved: Bool = false,
}

pub data Model {
  day: Int = 0,
  release: Int,
  build: Int = 0,
  results: List<(Int, Scene, F64)> = [],
  waivers: List<Waiver> = [],
  calendar: List<(Scene, Int)> = [],
}

// The worst score of each build that reported the scene, oldest first.
fn Model.scores(self, scene: Scene) -> List<F64> {
  var worst = List<F64>()
  for build in 0..=@build {
    own = @results.filter(result => result.0 == build and result.1 == scene)
    if own.max_by(result => result.2) is some(result) { worst.push(result.2) }
  }

  worst
}

pub fn Model.status(self, scene: Scene) -> Text {
  score = @scores(scene).last() else panic("each scene is reported first")
  if score == 0.0 { return "passing" }
  used = @calendar.count(mark => mark.0 == scene and mark.1 < @day)
  is_covered = @waivers.any(waiver => {
    allowed = if waiver.is_approved { max_days } else { free_days }
    waiver.scenes.has(scene) and score <= waiver.limit and used < allowed
  })

  if is_covered { "excused" } else { "blocking" }
}

pub fn Model.excused_days(self, scene: Scene) -> Int { @calendar.count(mark => mark.0 == scene) }

// Drops the waivers that are over, and marks what's excused now.
pub fn Model.update(edit self) {
  today = @day
  @waivers.retain(waiver => today < waiver.ends and not waiver.scenes.is_empty())
  for scene in Scene.all {
    if @status(scene) == "excused" { @calendar.push_unique((scene, today)) }
  }
}

pub fn Model.wait_until(edit self, day: Int) {
  while @day < day {
    @day += 1
    @update()
  }
}

pub fn Model.report(edit self, build: Int, scene: Scene, score: F64) {
  @results.push((build, scene, score))
  if @scores(scene).last_items(passes_to_trim).count(each => each == 0.0) == passes_to_trim {
    for edit waiver in @waivers { waiver.scenes.retain(other => other != scene) }
  }
}
