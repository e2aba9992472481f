// Takes a story's steps on the server and on model.tests, and compares the two. agreement.tests
// generates the stories.
import json
import time
import server/scenarios { Reply }
import ./api
import ./combination { Combination }
import ./farm
import ./model { End, Level, Model, Target }
import ./samples { Third }
import ./studio { Team }

pub type Days = Int where 1 <= it <= 6
pub type Pick = Int where 0 <= it <= 3
pub type Choice = all | only(Target) | all_but(Target) | two(Target, Target)

// This isn't a list with a `where`, since the generator fails to fill one of those inside a Story.
pub data Batch { results: [(Target, Level); 4], last: Pick }

// Where `Days?` is none, the end is the release.
pub type Change = rename | split(Choice) | withdraw | ask(Days?) | decide(Bool) | extend(Days?)

pub type Step =
  | report(Batch)
  | report_late(Batch, Pick)
  | report_alike(Choice, Level)
  | report_twice(Choice, Level, Level)
  | retire(Choice)
  | forget(Third)
  | waive(Choice, is_loose: Bool, days: Days?)
  | change(Pick, Change)
  | move_release(Days)
  | set_policy(is_lenient: Bool, more_passes: Pick, free_days: Pick, more_days: Pick)
  | wait(Pick)
  | crash

pub const driver_names = ["551.23", "560.94", "572.16"]
pub const scene_names = ["fog", "water", "mist"]

// `to` is the next name after `from`, or the one after that. Most are for every card.
pub data Declaration { is_driver: Bool, from: Third, skips_one: Bool, card: Pick }

fn in_play(target: Target, plain: Model) -> Target { Target.all[Int(target) % plain.in_play] }

pub fn Batch.sent(self, plain: Model) -> List<(Target, Level)> {
  @results[..@last + 1].map(((target, level)) => (in_play(target, plain), level))
}

pub fn Choice.targets(self, plain: Model) -> List<Target> {
  match self {
    :all => plain.reported()
    :only(target) => [in_play(target, plain)]
    :all_but(target) => plain.reported().filter(other => other != in_play(target, plain))
    :two(first, second) => [in_play(first, plain), in_play(second, plain)]
  }
}

// A waiver or a retirement can only name what's listed.
fn Choice.listed(self, plain: Model) -> List<Target> {
  @targets(plain).filter(target => plain.listed().has(target))
}

fn combination_of(target: Target) -> Combination {
  Combination {
    scene: target.scene,
    gpu: target.gpu,
    driver: target.driver,
    quality: target.quality,
  }
}

pub fn combinations(targets: [Target]) -> List<Combination> {
  targets.map(target => combination_of(target))
}

fn date_of(day: Int) -> Text {
  "{time.Date.of(2027, 3, 1)?.plus_days(day) else panic("it's a date")}"
}

fn end_after(day: Int, days: Days?) -> End {
  if days is some(count) { :day(day + count) } else { :release }
}

fn until(end: End) -> api.End {
  match end {
    :day(day) => :date(date_of(day))
    :release => :milestone("gold")
  }
}

fn open_waiver(team: Team, edit plain: Model, targets: [Target], limit: F64, end: End) {
  if targets.is_empty() or plain.waivers.size >= 10 { return }  // The model has no quotas.
  id = api.request_waiver(team.pat, combinations(targets), until(end), limit).text_at("id")
  plain.waivers.push(model.Waiver { id, targets, limit, end, allowed_days: plain.policy.free_days })
}

fn split(team: Team, edit plain: Model, at: Int, chosen: [Target]) {
  source = plain.waivers[at]
  moved = chosen.filter(target => source.targets.has(target))
  if moved.is_empty() { return }
  reply = api.request_split(team.pat, source.id, combinations(moved))
  if source.targets.all(target => moved.has(target)) {
    expect reply.text_at("error") == "nothing_left"
  } else {
    plain.waivers[at].targets.retain(target => not moved.has(target))
    plain.waivers.push(model.Waiver {
      ..source,
      id: reply.text_at("id"),
      targets: moved,
      pending: none,
      trimmed: [],
    })
  }
}

fn ask(team: Team, edit plain: Model, at: Int, days: Days?) {
  waiver = plain.waivers[at]
  end = end_after(plain.day_of(waiver.end), days)
  reply = api.request_extension(team.pat, waiver.id, until(end))
  if plain.day_of(end) < plain.day_of(waiver.end) {
    expect reply.text_at("error") == "ends_sooner"
  } else if waiver.pending is not none {
    expect reply.text_at("error") == "already_pending"
  } else {
    plain.waivers[at].pending = model.Extension { id: reply.text_at("id"), end }
  }
}

fn decide(team: Team, edit plain: Model, at: Int, approves: Bool) {
  waiver = plain.waivers[at]
  asked = waiver.pending else return
  reply = team.lee.post("/extensions/{asked.id}/{if approves { "approve" } else { "deny" }}", "")
  if approves and plain.day_of(asked.end) < plain.day_of(waiver.end) {
    expect reply.text_at("error") == "ends_sooner"  // The release has moved since the request.
    return
  }

  expect reply.status() == 200
  plain.waivers[at].pending = none
  if approves {
    plain.waivers[at].end = asked.end
    plain.waivers[at].allowed_days = plain.policy.max_days
  }
}

fn change_waiver(team: Team, edit plain: Model, at: Int, change: Change) {
  id = plain.waivers[at].id
  match change {
    :rename => expect team.pat.patch("/waivers/{id}", `{"title":"New"}`).status() == 200
    :split(choice) => split(team, edit plain, at, choice.targets(plain))
    :withdraw => {
      expect team.pat.delete("/waivers/{id}").status() == 204
      plain.waivers.remove(at)
    }
    :ask(days) => ask(team, edit plain, at, days)
    :decide(approves) => if plain.waivers.find_where(waiver => waiver.pending is not none)
        is some(waiting) {
      decide(team, edit plain, waiting, approves)
    }
    :extend(days) => {
      ask(team, edit plain, at, days)
      decide(team, edit plain, at, true)
    }
  }
}

pub fn send_batch(team: Team, edit plain: Model, build: Int, batch: [(Target, Level)]) {
  scores = batch.map(((target, level)) => (combination_of(target), level.score))
  receipt = farm.report(team, build, scores)
  plain.build = max(plain.build, build)
  trimmed = plain.report(build, batch)
  failed = batch.count(((_, level)) => level.score > plain.policy.tolerance)
  expect receipt.int_at("failed") == failed and receipt.int_at("passed") == batch.size - failed
  expect receipt.int_at("superseded")
    == batch.count(((target, _)) => plain.latest(target).build > build)
  expect receipt.json_at("trimmed") == json.encode(combinations(trimmed))
}

pub fn declare(team: Team, edit plain: Model, wanted: Declaration) {
  (field, names) = if wanted.is_driver { ("driver", driver_names) } else { ("scene", scene_names) }

  (from, to) = (names[wanted.from], names[(wanted.from + if wanted.skips_one { 2 } else { 1 }) % 3])
  gpu: Str? = if wanted.card == 3 { "xe" } else { none }
  reply = api.request_replacement(team.lee, field, from, to, gpu)
  match plain.declare(model.Replacement { from, to, gpu }) {
    some(handed_over) => expect reply.int_at("handed_over") == handed_over
    none => expect reply.text_at("error") == "unknown_combination"
  }

  plain.mark_today()
}

fn blocker_lists(team: Team) -> List<Text> {
  ["today", "release"].map(day => team.machine.get("/blockers/{day}").body)
}

fn forget(team: Team, edit plain: Model, driver: Str) {
  blockers = blocker_lists(team)
  expect farm.clear_away(team, driver) == plain.forget(driver)
  expect blocker_lists(team) == blockers

  for waiver in plain.waivers {
    shown = team.pat.get("/waivers/{waiver.id}")
    expect shown.text_at("status") == if waiver.targets.is_empty() { "withdrawn" } else { "open" }
    entries = json.parse(shown.json_at("combinations"))
    expect entries.root().items().map(entry => entry.at("combination").decode<Combination>())
      == combinations(model.in_order(Set.of(waiver.targets + waiver.trimmed).keys()))
  }
}

fn move_release(team: Team, edit plain: Model, day: Int) {
  expect api.set_release(team.lee, "gold", date_of(day)).status() == 200
  plain.release = day
}

fn set_policy(team: Team, edit plain: Model, policy: model.Policy) {
  wanted = json.object()
    .put("tolerance", policy.tolerance)
    .put("passes_to_trim", policy.passes_to_trim)
    .put("free_days", policy.free_days)
    .put("max_days", policy.max_days)
  expect team.root.put("/policy", wanted.finish()).status() == 200
  plain.policy = policy
}

pub fn take_step(edit team: Team, edit plain: Model, step: Step) {
  next_build = plain.build + 1
  match step {
    :report(batch) => send_batch(team, edit plain, next_build, batch.sent(plain))
    :report_late(batch, back) =>
      send_batch(team, edit plain, max(plain.build - back, 1), batch.sent(plain))
    :report_alike(choice, level) =>
      send_batch(team, edit plain, next_build, choice.targets(plain).map(target => (target, level)))
    :report_twice(choice, first, second) => {
      batch =
        [first, second].flat_map(level => choice.targets(plain).map(target => (target, level)))
      send_batch(team, edit plain, next_build, batch)
    }
    :retire(choice) => {
      targets = choice.listed(plain)
      if targets.is_empty() { return }
      farm.retire(team, combinations(targets))
      plain.retired += targets
    }
    :forget(driver) => forget(team, edit plain, driver_names[driver])
    :waive(choice, is_loose, days) => {
      limit = if is_loose { 0.5 } else { 0.1 }
      open_waiver(team, edit plain, choice.listed(plain), limit, end_after(plain.day, days))
    }
    :change(pick, change) => if not plain.waivers.is_empty() {
      change_waiver(team, edit plain, pick % plain.waivers.size, change)
    }
    :move_release(days) => move_release(team, edit plain, plain.day + days)
    :set_policy(is_lenient, more_passes, free_days, more_days) => set_policy(
      team,
      edit plain,
      model.Policy {
        tolerance: if is_lenient { 0.1 } else { 0.0 },
        passes_to_trim: 1 + more_passes,
        free_days,
        max_days: free_days + more_days,
      },
    )
    :wait(more) => {
      studio.wait_days(edit team, 1 + more)
      plain.wait_until(plain.day + 1 + more)
    }
    :crash => {
      scenarios.kill()
      scenarios.start([])
    }
  }

  plain.drop_ended_waivers()
  plain.mark_today()
  if plain.release <= plain.day { move_release(team, edit plain, plain.day + 3) }
}

fn expect_items(reply: Reply, targets: [Target], plain: Model) {
  expect reply.int_at("items.size") == targets.size
  for at, target in targets {
    item = json.parse(reply.json_at("items.{at}"))
    expect item.at("combination").decode<Combination>() == combination_of(target)
    match plain.status(target) {
      :blocking(reason) =>
        expect item.at("status").text() == "blocking" and item.at("reason").text() == reason
      other => expect item.at("status").text() == "{other}" and item.at("reason").opt_text() is none
    }

    expect item.at("score").float() == plain.latest(target).score
    expect item.at("consecutive_passes").int() == min(plain.passes(target), 20)
    expect item.at("excused_days").int() == plain.excused_days(target)
    expect item.at("replaces").decode<List<Combination>>() == combinations(plain.replaces(target))
    expect item.at("waivers").decode<List<Text>>().sorted()
      == plain.waivers_for(target).map(waiver => waiver.id).sorted()
  }
}

fn expect_blockers(reply: Reply, plain: Model) {
  blocking = plain.reported().filter(target => plain.status(target) is :blocking(_))
  expect reply.text_at("date") == date_of(plain.day)
  expect reply.json_at("is_blocked") == "{not blocking.is_empty()}"
  expect reply.int_at("blocking") == blocking.size
  expect reply.int_at("excused")
    == plain.reported().count(target => plain.status(target) is :excused)
  expect_items(reply, blocking, plain)
}

pub fn expect_agreement(team: Team, plain: Model) {
  expect_items(team.machine.get("/combinations"), plain.listed(), plain)
  expect_blockers(team.machine.get("/blockers/today"), plain)
  var future = copy plain
  future.wait_until(plain.release)
  expect_blockers(team.machine.get("/blockers/release"), future)
}

fn begin(team: Team, in_play: Int) -> Model {
  var plain = Model { release: 3, in_play }
  set_policy(team, edit plain, model.Policy {})
  move_release(team, edit plain, 3)
  send_batch(
    team,
    edit plain,
    1,
    Target.all[..model.first_targets].map(target => (target, Level.slight)),
  )
  plain
}

// Compares the two after each step of a story about the first few targets.
pub fn play(story: [Step]) {
  studio.with_team(hired => {
    var team = copy hired, plain = begin(hired, model.first_targets)
    for step in story {
      take_step(edit team, edit plain, step)
      expect_agreement(team, plain)
    }
  })
}

// Begins a story about all the targets. These have a waiver, and then these are declared.
pub fn with_replacements(waived: Choice, ahead: [Declaration], story: fn(edit Team, edit Model)) {
  studio.with_team(hired => {
    var team = copy hired, plain = begin(hired, Target.all.size)
    take_step(edit team, edit plain, :waive(waived, true, 6))
    for declaration in ahead { declare(team, edit plain, declaration) }
    story(edit team, edit plain)
  })
}
