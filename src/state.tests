// These tests break each rule in `State.rules` on purpose, in the same order. The routes never do,
// so nothing else would notice if a rule were weakened or removed.
import time
import ./access { Role }
import ./history { History, Outcome }
import ./tally { Tally }
import ./terms { Terms }
import ./ledger

fn day(number: Int) -> time.Date { time.Date.from_day_number(number) }

const fog = Combination { scene: "fog", gpu: "rtx", driver: "1", quality: "high" }
const sky = Combination { ..fog, scene: "sky" }
const snow = Combination { ..fog, scene: "snow" }
const dust = Combination { ..fog, scene: "dust" }
const hail = Combination { ..fog, scene: "hail" }
const new_fog = Combination { ..fog, driver: "2" }
const today = 5

const pats = Waiver {
  title: "Banding",
  owner: "pat",
  terms: Terms { limit: 0.2, expires_on: 10, allowance: 14 },
  milestone: none,
}

const update = Replacement { field: :driver, from: "1", to: "2", gpu: none, declared_by: "lee" }
const to_hail = Replacement { ..update, field: :scene, from: "fog", to: "hail" }

fn lees_request() -> Extension {
  Extension { waiver: "open", until: :date(day(20)), reason: "Late", requested_by: "lee" }
}

fn report(edit state: State, combination: Combination, build: Int, score: F64, on: Int = today) {
  ledger.settle(edit state, [combination], on)
  _ = ledger.add_outcome(
    edit state,
    combination,
    Outcome { build, score, passed: score == 0.0 },
    on,
  )
}

fn close(edit state: State, ending: waiver.Status, on: Int = today) {
  waiver.close(edit state, "open", ending, on)
}

fn mark_forgotten(edit state: State, combination: Combination, is_forgotten: Bool = true) {
  _ = state.records.update(combination, record => { record.is_forgotten = is_forgotten })
}

// Fog has failed under the waiver "open" since day 0, and its count was last saved on day 2. That
// waiver also holds sky, which is over its limit. Snow is retired, and so is dust, which the waiver
// "dusty" holds. Hail is forgotten.
fn sample() -> State {
  var state = State {}
  report(edit state, fog, 0, 0.1, on: 0)
  report(edit state, sky, 0, 0.9, on: 0)
  for combination in [snow, dust, hail] { report(edit state, combination, 0, 0.9, on: 0) }
  ledger.retire(edit state, [snow, dust, hail], 0)
  mark_forgotten(edit state, hail)
  state.builds.put("first", 0)
  state.waivers.put("open", pats)
  state.waivers.put("until-gold", Waiver { ..pats, milestone: "gold" })
  state.waivers.put("ended", Waiver { ..pats, status: :withdrawn })
  for combination in [fog, sky] { state.holds.put(("open", combination), :held) }
  state.waivers.put("dusty", pats)
  state.holds.put(("dusty", dust), :held)
  ledger.settle(edit state, [fog], 2)
  state.extensions.put("asked", lees_request())
  state.extensions.put("denied", Extension { ..lees_request(), decision: :denied("kim") })
  state.replacements.put("update", update)
  state.replacements.put("on-arc", Replacement { ..update, gpu: "arc" })
  state.replacements.put("rename", Replacement { ..update, field: :scene, from: "fog", to: "sky" })
  state.replacements.put("to-hail", to_hail)
  state.replacements.put("to-snow", Replacement { ..to_hail, to: "snow" })
  state
}

// Returns the name of the rule that stops this member from making this edit to the sample, or "".
fn broken_rule(
  member: Str,
  role: Role,
  make_edit: fn(edit State),
  on: Int = today,
  before: State = sample(),
) -> Text {
  var after = copy before, tx = saved_state.fake_tx(member, day(on).start_of_day(), role.rank)
  make_edit(edit after)
  saved_state.run_rules(before, after, edit tx)
  tx.broken_rule.map(rule => "{rule.text()}") else ""
}

// ---- The policy and the milestones

test "only an admin sets the policy" {
  expect broken_rule("root", :admin, state => state.policy.tolerance = 1.0) == ""
  expect broken_rule("lee", :lead, state => state.policy.tolerance = 1.0)
    == "only an admin sets the policy"
}

test "only a lead sets a milestone" {
  beta = Milestone { date: day(9), is_release: true }
  expect broken_rule("lee", :lead, state => state.milestones.put("beta", beta)) == ""
  expect broken_rule("pat", :programmer, state => state.milestones.put("beta", beta))
    == "only a lead sets a milestone"
}

// ---- What a waiver holds

test "only what has recovered is trimmed" {
  passes = each(2, 3)
  broken = broken_rule("key:1", :programmer, state => {
    for build in 1..=passes { report(edit state, fog, build, 0.0) }
    state.holds.put(("open", fog), :trimmed)
  })

  expect broken == if passes == 3 { "" } else { "only what has recovered is trimmed" }
}

test "a waiver only loses what's trimmed, split off or forgotten" {
  rule = "a waiver only loses what's trimmed, split off or forgotten"
  expect broken_rule("lee", :lead, state => state.holds.remove(("open", sky))) == rule
  expect broken_rule("lee", :lead, state => state.holds.put(("open", sky), :released)) == rule
  expect broken_rule("lee", :lead, state => close(edit state, :recovered)) == rule

  moved_to_a_stranger = broken_rule("lee", :lead, state => {
    waiver.open(edit state, "new", pats, [sky], today)
    state.holds.remove(("open", sky))
  })

  expect moved_to_a_stranger == rule
  expect broken_rule("lee", :lead, state => waiver.split(edit state, "open", "new", "Sky", [sky]))
    == ""
}

test "a waiver loses a retired combination only as it's forgotten, and that's no recovery" {
  rule = "a waiver only loses what's trimmed, split off or forgotten"
  (forgets, status, expected): (Bool, waiver.Status, Str) =
    each((true, :withdrawn, ""), (false, :withdrawn, rule), (true, :recovered, rule))

  broken = broken_rule("lee", :lead, state => {
    mark_forgotten(edit state, dust, forgets)
    state.holds.remove(("dusty", dust))
    state.waivers.put("dusty", Waiver { ..pats, status })
  })

  expect broken == expected
}

test "a waiver only holds what it was requested for, and successors" {
  rule = "a waiver only holds what it was requested for, and successors"
  for id in ["until-gold", "ended"] {
    expect broken_rule("lee", :lead, state => state.holds.put((id, sky), :held)) == rule
  }

  // The first source never held sky, and the second would still hold it.
  for source in ["until-gold", "open"] {
    part = Waiver { ..pats, milestone: sample().waivers.get(source)?.milestone, split_from: source }
    expect broken_rule("lee", :lead, state => waiver.open(edit state, "new", part, [sky], today))
      == rule
  }

  expect broken_rule(
    "pat",
    :programmer,
    state => waiver.open(edit state, "new", pats, [sky], today),
  ) == ""
}

test "a successor only joins a waiver that's in force and holds its predecessor" {
  rule = "a waiver only holds what it was requested for, and successors"
  (id, takes_over, on, expected) = each(
    ("open", true, today, ""),
    ("open", false, today, rule),
    ("open", true, 10, rule),
    ("until-gold", true, today, rule),
  )

  new_sky = Combination { ..sky, driver: "2" }
  broken = broken_rule("key:1", :programmer, state => {
    report(edit state, new_sky, 1, 0.9, on)
    if takes_over {
      state.takeovers.put((new_sky, sky), Takeover { path: ["update"] })
    }

    state.holds.put((id, new_sky), :held)
  }, on: on)

  expect broken == expected
}

test "a waiver that has ended holds nothing" {
  ended = Waiver { ..pats, status: each(:withdrawn, :recovered) }
  expect broken_rule("lee", :lead, state => state.waivers.put("open", ended))
    == "a waiver that has ended holds nothing"
}

// ---- Replacements and takeovers

test "only a lead declares a replacement, and it stays as declared" {
  rule = "only a lead declares a replacement, and it stays as declared"
  expect broken_rule("lee", :lead, state => state.replacements.put("new", update)) == ""
  expect broken_rule("lee", :programmer, state => state.replacements.put("new", update)) == rule
  expect broken_rule("kim", :lead, state => state.replacements.put("new", update)) == rule
  expect broken_rule("lee", :lead, state => state.replacements.remove("update")) == rule
  edited = Replacement { ..update, to: "3" }
  expect broken_rule("lee", :lead, state => state.replacements.put("update", edited)) == rule
}

// Saves that one combination took over from another by these replacements, with its days.
fn take_over(
  edit state: State,
  successor: Combination,
  predecessor: Combination,
  path: List<Text>,
) {
  inherited = ledger.count_on(sample(), predecessor, today)
  own = ledger.count_on(sample(), successor, today)
  _ = state.records.update(successor, record => { record.tally = own.merged(inherited) })
  state.takeovers.put((successor, predecessor), Takeover { path })
}

test "a combination only takes over from a predecessor" {
  rule = "a combination only takes over from a predecessor"
  (successor, predecessor, path, expected): (Combination, Combination, List<Text>, Str) = each(
    (new_fog, fog, ["update"], ""),
    (new_fog, fog, [], rule),
    (new_fog, fog, ["missing"], rule),
    (new_fog, fog, ["on-arc"], rule),
    (new_fog, sky, ["update"], rule),
    (Combination { ..fog, driver: "3" }, fog, ["update"], rule),
    (Combination { ..new_fog, quality: "low" }, fog, ["update"], rule),
    (
      Combination { ..new_fog, scene: "rain" },
      Combination { ..fog, scene: "rain" },
      ["update"],
      rule,
    ),
    (Combination { ..sky, driver: "2" }, fog, ["rename", "update"], ""),
    (Combination { ..sky, driver: "2" }, fog, ["update", "rename"], rule),  // It passes sky.
    (sky, fog, ["rename"], rule),  // Neither the combination nor the replacement is new.
  )

  broken = broken_rule("key:1", :programmer, state => {
    report(edit state, successor, 1, 0.9)
    take_over(edit state, successor, predecessor, path)
  })

  expect broken == expected
}

test "a reported combination takes over only by a new replacement, and never from itself" {
  rule = "a combination only takes over from a predecessor"
  (successor, path, expected): (Combination, List<Text>, Str) =
    each((sky, ["new"], ""), (sky, ["rename"], rule), (fog, ["rollback", "update"], rule))

  broken = broken_rule("lee", :lead, state => {
    state.replacements.put("new", Replacement { ..update, field: :scene, from: "fog", to: "sky" })
    state.replacements.put("rollback", Replacement { ..update, from: "2", to: "1" })
    take_over(edit state, successor, fog, path)
  })

  expect broken == expected
}

test "a forgotten combination takes over only as it's reported again" {
  rule = "a combination only takes over from a predecessor"
  expect broken_rule("key:1", :programmer, state => {
    report(edit state, hail, 1, 0.9)
    take_over(edit state, hail, fog, ["to-hail"])
  }) == ""

  expect broken_rule("lee", :lead, state => {
    state.replacements.put("new", to_hail)
    take_over(edit state, hail, fog, ["new"])
  }) == rule
}

test "a takeover may lead past what's forgotten, but not past what's only retired" {
  (passed, expected) = each((hail, ""), (snow, "a combination only takes over from a predecessor"))
  successor = Combination { ..passed, driver: "2" }
  path: List<Text> = ["update", "to-{passed.scene}"]
  broken = broken_rule("key:1", :programmer, state => {
    report(edit state, successor, 1, 0.9)
    take_over(edit state, successor, fog, path)
  })

  expect broken == expected
}

test "a successor gets its predecessor's days, and no more" {
  (counted_from, expected) = each(
    (0, ""),
    (1, "a successor has at least its predecessor's days"),
    (-1, "no change loses or invents a day"),
  )
  broken = broken_rule("key:1", :programmer, state => {
    report(edit state, new_fog, 1, 0.9)
    take_over(edit state, new_fog, fog, ["update"])
    tally = Tally(counted_from).as_of(today, 0.1, [pats.terms])
    _ = state.records.update(new_fog, record => { record.tally = tally })
  })

  expect broken == expected
}

test "a successor only joins its nearest predecessors' waivers, and none that trimmed one" {
  rule = "a successor only joins its nearest predecessors' waivers, and none that trimmed one"

  // The waiver "open" holds fog, and has trimmed snow. It never held dust, and hail is forgotten.
  (other, fog_is_farther, expected) =
    each((dust, false, ""), (snow, false, rule), (dust, true, rule), (hail, true, ""))

  var before = sample()
  before.holds.put(("open", snow), :trimmed)
  for (from, to) in [("fog", "rain"), ("fog", "haze"), ("haze", "rain"), (other.scene, "rain")] {
    before.replacements.put("{from}-{to}", Replacement { ..to_hail, from, to })
  }

  rain = Combination { ..fog, scene: "rain" }
  to_fog: List<Text> = if fog_is_farther { ["haze-rain", "fog-haze"] } else { ["fog-rain"] }
  broken = broken_rule("key:1", :programmer, state => {
    report(edit state, rain, 1, 0.9)
    take_over(edit state, rain, other, ["{other.scene}-rain"])
    take_over(edit state, rain, fog, to_fog)
    state.holds.put(("open", rain), :held)
  }, before: before)

  expect broken == expected
}

// ---- Excused days

test "a saved count never goes down" {
  rule = "a saved count never goes down"
  expect broken_rule("root", :admin, state => state.records.remove(fog)) == rule
  expect broken_rule("root", :admin, state => state.records.put(fog, Record {
    tally: Tally(today),
  })) == rule
}

test "days that aren't saved yet can't be lost" {
  rule = "no change loses or invents a day"
  expect broken_rule("pat", :programmer, state => {
    for combination in [fog, sky] { state.holds.put(("open", combination), :released) }
    state.waivers.put("open", Waiver { ..pats, status: :withdrawn })
  }) == rule

  shortened = Waiver { ..pats, terms: Terms { ..pats.terms, expires_on: today } }
  expect broken_rule("pat", :programmer, state => state.waivers.put("open", shortened)) == rule

  // This settles them first.
  expect broken_rule("pat", :programmer, state => close(edit state, :withdrawn)) == ""
}

test "today isn't counted unless it's excused before the change or after it" {
  rule = "no change loses or invents a day"
  expect broken_rule("key:1", :programmer, state => report(edit state, sky, 1, 0.1)) == ""
  expect broken_rule("key:1", :programmer, state => {
    for score in [0.1, 0.9] { report(edit state, sky, 1, score) }
  }) == rule
}

test "a count begins at 0, and isn't dated in the future" {
  rule = "no change loses or invents a day"
  rain = Combination { ..fog, scene: "rain" }
  head_start = Record { tally: Tally(0).as_of(today, 0.1, [pats.terms]) }
  expect broken_rule("key:1", :programmer, state => report(edit state, rain, 1, 0.1)) == ""
  expect broken_rule("key:1", :programmer, state => state.records.put(rain, head_start)) == rule
  expect broken_rule("pat", :programmer, state => ledger.settle(edit state, [sky], 99)) == rule
}

// ---- Results

test "only a machine reports results" {
  combination = each(fog, Combination { ..fog, scene: "rain" })
  expect broken_rule("key:1", :programmer, state => report(edit state, combination, 1, 0.0)) == ""
  expect broken_rule("root", :admin, state => report(edit state, combination, 1, 0.0))
    == "only a machine reports results"
}

test "builds keep the order that they arrived in" {
  rule = "builds keep the order that they arrived in"
  expect broken_rule("key:1", :programmer, state => state.builds.put("second", 1)) == ""
  expect broken_rule("key:1", :programmer, state => state.builds.remove("first")) == rule
  for (name, number) in [("second", 0), ("second", 2), ("first", 1)] {
    expect broken_rule("key:1", :programmer, state => state.builds.put(name, number)) == rule
  }

  expect broken_rule("key:1", :programmer, state => {
    for name in ["second", "third"] { state.builds.put(name, 1) }
  }) == rule
}

// A machine leaves sky, which failed build 0 with a score of 0.9, with just these results.
fn replace_history(outcomes: [Outcome]) -> Text {
  var history = History()
  for outcome in outcomes { history.record(outcome) }
  broken_rule("key:1", :programmer, state => {
    _ = state.records.update(sky, record => { record.history = history })
  })
}

test "only a later build improves on a result" {
  rule = "only a later build improves on a result"
  expect replace_history([Outcome { build: 1, score: 0.5, passed: false }]) == ""
  expect replace_history([Outcome { build: 0, score: 0.5, passed: false }]) == rule
  expect replace_history([Outcome { build: 0, score: 0.9, passed: true }]) == rule
  expect replace_history([]) == rule
}

test "a score over the tolerance is never saved as a pass" {
  expect replace_history([Outcome { build: 1, score: 0.01, passed: true }]) == ""
  expect replace_history([Outcome { build: 1, score: 0.011, passed: true }])
    == "a score over the tolerance is never saved as a pass"
}

// ---- Forgetting, retiring and coming back

test "only a lead forgets a combination, and only a machine brings it back" {
  rule = "only a lead forgets a combination, and only a machine brings it back"
  expect broken_rule("lee", :lead, state => mark_forgotten(edit state, snow)) == ""
  for caller in ["pat", "key:1", ""] {
    expect broken_rule(caller, :programmer, state => mark_forgotten(edit state, snow)) == rule
  }

  expect broken_rule("key:1", :programmer, state => report(edit state, hail, 1, 0.9)) == ""
  expect broken_rule("lee", :lead, state => mark_forgotten(edit state, hail, false)) == rule
}

test "only what's retired is forgotten" {
  rule = "only what's retired is forgotten"
  expect broken_rule("lee", :lead, state => {
    ledger.retire(edit state, [sky], today)
    state.holds.remove(("open", sky))
    mark_forgotten(edit state, sky)
  }) == rule
}

test "no waiver holds what's forgotten" {
  rule = "no waiver holds what's forgotten"
  expect broken_rule("lee", :lead, state => mark_forgotten(edit state, dust)) == rule
  expect broken_rule("pat", :programmer, state => {
    state.waivers.put("new", pats)
    state.holds.put(("new", hail), :held)
  }) == rule
}

test "only a lead or a newer successor retires a combination, until its result changes" {
  rule = "only a lead or a newer successor retires a combination, until its result changes"
  expect broken_rule("lee", :lead, state => ledger.retire(edit state, [sky], today)) == ""
  for caller in ["pat", "key:1", ""] {
    expect broken_rule(caller, :programmer, state => ledger.retire(edit state, [sky], today))
      == rule
  }

  expect broken_rule("pat", :programmer, state => ledger.settle(edit state, [snow], today)) == ""
  expect broken_rule("key:1", :programmer, state => report(edit state, snow, 1, 0.9)) == ""
  expect broken_rule("key:1", :programmer, state => {
    report(edit state, snow, 1, 0.9)
    ledger.retire(edit state, [snow], today)
  }) == rule
}

test "a takeover only retires its own predecessor, and only if that's from an earlier build" {
  rule = "only a lead or a newer successor retires a combination, until its result changes"
  (build, retired, expected) = each((1, fog, ""), (0, fog, rule), (1, sky, rule))
  broken = broken_rule("key:1", :programmer, state => {
    report(edit state, new_fog, build, 0.9)
    take_over(edit state, new_fog, fog, ["update"])
    ledger.retire(edit state, [retired], today)
  })

  expect broken == expected
  expect broken_rule("lee", :lead, state => {
    state.replacements.put("again", update)
    ledger.retire(edit state, [fog], today)
  }) == rule
}

test "only a change to its latest result brings a combination back" {
  rule = "only a change to its latest result brings a combination back"

  // Snow and hail each failed build 0, with a score of 0.9.
  (combination, is_retired) = each((snow, false), (hail, false), (hail, true))
  (build, score, is_news) =
    each((0, 0.9, false), (0, 0.5, false), (-1, 1.0, false), (0, 1.0, true), (1, 0.5, true))
  if is_news and is_retired { return }  // That breaks the rule on retiring.

  broken = broken_rule("key:1", :programmer, state => {
    _ = state.records.update(combination, record => {
      record.history.record(Outcome { build, score, passed: false })
      record.is_forgotten = false
      record.is_retired = is_retired
    })
  })

  expect broken == if is_news { "" } else { rule }
}

// ---- A waiver's terms, and how it ends

test "a waiver keeps its limit, and isn't reopened" {
  looser = Waiver { ..pats, terms: Terms { ..pats.terms, limit: 0.3 } }
  expect broken_rule("lee", :lead, state => state.waivers.put("open", looser))
    == "a waiver keeps its stated limit"
  expect broken_rule("lee", :lead, state => state.waivers.put("ended", pats))
    == "a waiver that has ended stays as it is"
}

test "only its owner or a lead ends a waiver early" {
  rule = "only its owner or a lead ends a waiver early"
  expect broken_rule("lee", :lead, state => close(edit state, :withdrawn)) == ""
  expect broken_rule("sam", :programmer, state => close(edit state, :withdrawn)) == rule
  expect broken_rule("sam", :programmer, state => {
    state.waivers.put("open", Waiver { ..pats, owner: "sam" })
    close(edit state, :withdrawn)
  }) == rule

  expect broken_rule("", :programmer, state => close(edit state, :expired, on: 10), on: 10) == ""
  expect broken_rule("", :programmer, state => close(edit state, :expired, on: 9), on: 9) == rule
}

const needs_approval = "more time takes an approved extension or a moved milestone"

test "only a lead grants more time, and not just by saying so" {
  later = Waiver { ..pats, terms: Terms { ..pats.terms, expires_on: 11 } }
  longer = Waiver { ..pats, terms: Terms { ..pats.terms, allowance: 15 } }
  for (id, waiver) in [
    ("open", later),
    ("open", longer),
    ("new", longer),
    ("new", Waiver { ..later, split_from: "open" }),
  ] {
    expect broken_rule("lee", :lead, state => state.waivers.put(id, waiver)) == needs_approval
    expect broken_rule("pat", :programmer, state => state.waivers.put(id, waiver))
      == "only a lead grants more time"
  }
}

// Kim approves the request for the waiver "open" to last until day 20, and saves it like this.
fn approve_with(changed: Waiver, on: Int = today) -> Text {
  broken_rule("kim", :lead, state => {
    ledger.settle(edit state, [fog, sky], on)
    _ = state.extensions.update("asked", request => { request.decision = :approved("kim") })
    state.waivers.put("open", changed)
  }, on: on)
}

test "an approval gives what was asked for, and nothing once the waiver's day has come" {
  extended = Waiver { ..pats, terms: Terms { ..pats.terms, expires_on: 20, allowance: 90 } }
  expect approve_with(extended) == ""
  expect approve_with(extended, on: 10) == needs_approval
  for greedy in [
    Waiver { ..extended, terms: Terms { ..extended.terms, expires_on: 21 } },
    Waiver { ..extended, terms: Terms { ..extended.terms, allowance: 91 } },
    Waiver { ..extended, milestone: "gold" },
  ] {
    expect approve_with(greedy) == needs_approval
  }
}

test "a part has the terms of a source that's in force" {
  part = Waiver { ..pats, split_from: "open" }
  expect broken_rule("lee", :lead, state => state.waivers.put("new", part)) == ""
  for unfair in [
    Waiver { ..part, terms: Terms { ..pats.terms, limit: 0.3 } },
    Waiver { ..part, milestone: "gold" },
    Waiver { ..part, split_from: "ended" },
    Waiver { ..part, split_from: "missing" },
  ] {
    expect broken_rule("lee", :lead, state => state.waivers.put("new", unfair)) == needs_approval
  }
}

test "a milestone gives its own waivers its date, and no more days" {
  (id, expires_on, allowance, expected) = each(
    ("until-gold", 20, 14, ""),
    ("until-gold", 21, 14, needs_approval),
    ("until-gold", 20, 15, needs_approval),
    ("open", 20, 14, needs_approval),
  )

  broken = broken_rule("lee", :lead, state => {
    state.milestones.put("gold", Milestone { date: day(20), is_release: true })
    _ = state.waivers.update(id, moved => {
      moved.terms = Terms { ..pats.terms, expires_on, allowance }
    })
  })

  expect broken == expected
}

// ---- Extensions

test "an extension stays as its sender asked for it" {
  rule = "an extension stays as its sender asked for it"
  another = Extension { ..lees_request(), waiver: "until-gold" }
  expect broken_rule("lee", :lead, state => state.extensions.put("new", another)) == ""
  expect broken_rule("kim", :lead, state => state.extensions.remove("asked")) == rule
  for (id, forged) in [
    ("new", another),
    ("asked", another),
    ("asked", Extension { ..lees_request(), requested_by: "pat" }),
    ("asked", Extension { ..lees_request(), until: :date(day(99)), decision: :approved("kim") }),
    ("denied", Extension { ..lees_request(), decision: :approved("kim") }),
  ] {
    expect broken_rule("kim", :lead, state => state.extensions.put(id, forged)) == rule
  }
}

fn approve_as(member: Str, role: Role) -> Text {
  broken_rule(member, role, state => {
    _ = state.extensions.update("asked", request => { request.decision = :approved(member) })
  })
}

test "another lead approves an extension" {
  expect approve_as("kim", :lead) == ""
  expect approve_as("lee", :lead) == "another lead approves an extension"
  expect approve_as("pat", :programmer) == "another lead approves an extension"
}

test "an extension lapses with its waiver" {
  rule = "an extension lapses with its waiver"
  decided = Extension { ..lees_request(), decision: each(:approved("kim"), :denied("kim")) }
  expect broken_rule("kim", :lead, state => state.extensions.put("asked", decided), on: 9) == ""
  expect broken_rule("kim", :lead, state => state.extensions.put("asked", decided), on: 10) == rule

  too_late = Extension { ..lees_request(), waiver: each("ended", "missing") }
  expect broken_rule("lee", :lead, state => state.extensions.put("new", too_late)) == rule
}
