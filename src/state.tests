// These tests break each rule in `State.rules` on purpose. The routes never do, so nothing else
// would notice if a rule were weakened or removed.
import time
import ./access { Role }

fn day(number: Int) -> time.Date { time.Date.from_day_number(number) }

fn sample() -> State { State {} }

// Returns the name of the rule that stops this member from making this edit to the sample, or "".
fn broken_rule(member: Str, role: Role, make_edit: fn(edit State)) -> Text {
  before = sample()
  var after = copy before, tx = saved_state.fake_tx(member, Moment.epoch(), role.rank)
  make_edit(edit after)
  saved_state.run_rules(before, after, edit tx)
  tx.broken_rule.map(rule => "{rule.text()}") else ""
}

test "only a lead sets a milestone" {
  beta = Milestone { date: day(9), is_release: true }
  expect broken_rule("lee", :lead, state => state.milestones.put("beta", beta)) == ""
  expect broken_rule("pat", :programmer, state => state.milestones.put("beta", beta))
    == "only a lead sets a milestone"
}

test "only an admin sets the policy" {
  expect broken_rule("root", :admin, state => state.policy.tolerance = 1.0) == ""
  expect broken_rule("lee", :lead, state => state.policy.tolerance = 1.0)
    == "only an admin sets the policy"
}
