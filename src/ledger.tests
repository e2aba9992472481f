// Runs generated stories on the server and on model.tests, and compares them after each step.
import json
import server/scenarios
import ./model { Level, Model, Scene }
import ./studio { Team }

type Days = Int where 1 <= it <= 6
type Pick = Int where 0 <= it <= 3
type Change = rename | split | withdraw | extend(Days)

type Step =
  | report(Scene, Level)
  | report_late(Scene, Level, Pick)
  | waive(only: Scene?, is_loose: Bool, days: Days?)
  | change(Pick, Change)
  | move_release(Days)
  | wait(Pick)
  | crash

type Story = List<Step> where 15 <= it.size <= 30

fn date_of(day: Int) -> Text {
  "{time.Date.of(2027, 3, 1)?.plus_days(day) else panic("it's a date")}"
}

fn waive(team: Team, edit plain: Model, scenes: [Scene], limit: F64, days: Days?) {
  if plain.waivers.size >= 10 { return }  // The model has no quotas.
  ends = if days is some(count) { plain.day + count } else { plain.release }
  until = if days is none {
    `{"milestone":"gold"}`
  } else {
    json.object().put("date", date_of(ends)).finish()
  }

  reply = studio.request_waiver(team.pat, scenes.map(scene => scene.name), until, limit)
  plain.waivers.push(model.Waiver {
    id: reply.text_at("id"),
    scenes,
    limit,
    ends,
    follows_release: days is none,
  })
}

fn change_waiver(team: Team, edit plain: Model, at: Int, change: Change) {
  id = plain.waivers[at].id
  match change {
    :rename => expect team.pat.patch("/waivers/{id}", `{"title":"New"}`).status() == 200
    :split => if plain.waivers[at].scenes.size == 2 {
      new_id = studio.split(team.pat, id, ["water"]).text_at("id")
      plain.waivers[at].scenes = [:fog]
      plain.waivers.push(model.Waiver { ..plain.waivers[at], id: new_id, scenes: [:water] })
    }
    :withdraw => {
      expect team.pat.delete("/waivers/{id}").status() == 204
      plain.waivers.remove(at)
    }
    :extend(days) => {
      edit waiver = plain.waivers[at]
      waiver.ends += days
      waiver.is_approved = true
      waiver.follows_release = false
      asked = studio.ask_to_extend(team.pat, id, date_of(waiver.ends)).text_at("id")
      expect team.lee.post("/extensions/{asked}/approve", "").status() == 200
    }
  }
}

fn report(team: Team, edit plain: Model, build: Int, scene: Scene, level: Level) {
  expect studio.report(team.machine, build, [(scene.name, level.score)]).status() == 200
  plain.report(build, scene, level.score)
}

fn move_release(team: Team, edit plain: Model, day: Int) {
  expect studio.set_release(team.lee, "gold", date_of(day)).status() == 200
  plain.release = day
  for edit waiver in plain.waivers {
    if waiver.follows_release { waiver.ends = day }
  }
}

fn take_step(edit team: Team, edit plain: Model, step: Step) {
  match step {
    :report(scene, level) => {
      plain.build += 1
      report(team, edit plain, plain.build, scene, level)
    }
    :report_late(scene, level, back) =>
      report(team, edit plain, max(plain.build - back, 1), scene, level)
    :waive(only, is_loose, days) => {
      scenes = Scene.all.filter(scene => only is none or only == scene)
      waive(team, edit plain, scenes, if is_loose { 0.5 } else { 0.1 }, days)
    }
    :change(pick, change) => if not plain.waivers.is_empty() {
      change_waiver(team, edit plain, pick % plain.waivers.size, change)
    }
    :move_release(days) => move_release(team, edit plain, plain.day + days)
    :wait(more) => {
      scenarios.wait((1 + more) * scenarios.day)
      plain.wait_until(plain.day + 1 + more)
      team = Team { ..team, pat: studio.log_in("pat"), lee: studio.log_in("lee") }  // Sessions end.
      if plain.release <= plain.day { move_release(team, edit plain, plain.day + 3) }
    }
    :crash => {
      scenarios.kill()
      scenarios.start([])
    }
  }

  plain.update()
}

fn expect_blockers(team: Team, path: Str, plain: Model) {
  reply = team.machine.get(path)
  blocking = Scene.all.filter(scene => plain.status(scene) == "blocking")
  expect reply.int_at("blocking") == blocking.size and reply.int_at("items.size") == blocking.size
  expect reply.int_at("excused") == Scene.all.count(scene => plain.status(scene) == "excused")
  for at, scene in blocking {
    expect reply.text_at("items.{at}.combination.scene") == scene.name
    expect reply.int_at("items.{at}.excused_days") == plain.excused_days(scene)
  }
}

fn expect_agreement(team: Team, plain: Model) {
  listed = team.machine.get("/combinations")
  for at, scene in Scene.all {
    expect listed.text_at("items.{at}.status") == plain.status(scene)
    expect listed.int_at("items.{at}.excused_days") == plain.excused_days(scene)
    expect listed.int_at("items.{at}.waivers.size")
      == plain.waivers.count(waiver => waiver.scenes.has(scene))
  }

  expect_blockers(team, "/blockers/today", plain)
  var future = copy plain
  future.wait_until(plain.release)
  expect_blockers(team, "/blockers/release", future)
}

test "the server agrees with a calendar that's marked by hand" (story: Story) with scenarios {
  set_time_limit(5m)
  studio.with_failures(hired => {
    small = json.object()
      .put("tolerance", 0)
      .put("passes_to_trim", model.passes_to_trim)
      .put("free_days", model.free_days)
      .put("max_days", model.max_days)
    expect hired.root.put("/policy", small.finish()).status() == 200

    var team = copy hired
    var plain = Model { release: 3, build: 1, results: [(1, :fog, 0.1), (1, :water, 0.1)] }
    move_release(team, edit plain, 3)
    for step in story {
      take_step(edit team, edit plain, step)
      expect_agreement(team, plain)
    }
  })
}
