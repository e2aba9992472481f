# Notes

## Open questions for the owner
- **Should a recovery reset a combination's count of excused days?** The spec doesn't say. Here
  nothing resets it, since a flaky defect could otherwise hide forever. So a combination that has
  used up `max_days` can't be excused again, even for a new defect, until the admin raises that.
- **Does a waiver "until beta" cover the beta release?** Here it doesn't. A waiver expires as its
  date or its milestone's date begins, so what it excuses is listed as blocking that release.
- **Does a first waiver need a lead?** Here it doesn't, but it only excuses a combination until that
  has had `free_days` excused days in all. A lead's approval raises that to `max_days`.
- **May a lead lengthen their own waiver by moving its milestone?** Here they may, with no second
  lead, since every open waiver follows its milestone. So a lead who's approved "until beta" for two
  days can move beta and use all of `max_days`. The alternative is that an approved waiver keeps the
  date that its milestone had then, so that each slip needs another approval.
- **Should a lead be able to correct a count after the server's clock was wrong?** Here nobody can.
  A clock that's set back over midnight by more than a minute can count a day twice. A result that
  arrives while it's weeks out, either way, can use up all of a combination's days for good.
  Ignoring earlier dates would instead stop the count after a fast clock, and so hide a defect.
- **May an approval take days away?** Here it gives the current `max_days`, even if an admin has cut
  that below what the waiver had, so approving can block the build at once. The alternative is to
  keep the larger number, which lets old waivers outlive the new policy.
- **Should retiring need a second lead, or a limit?** Here one lead can retire a failing combination
  after every build. It then doesn't block or use days, and only `GET /combinations` and its waivers
  show it.
- **Should machines say which build is newer?** Here the order of arrival decides. If build 11 reports
  before build 10 has begun to, a pass in 10 hides a failure in 11 until the next build.
- **Is a renamed scene or a new driver the same combination?** Here it's a new one, counted from 0.
  Only a build machine can introduce one.
- **May an admin remove another admin?** Here they may, since otherwise one who left would stay for
  good. The cost is that one admin can shut out the rest, until the server is started with a new
  `ADMIN_NAME`. The alternative is a role above admin, which only that setting gives.

## Rules that must always hold
1. A combination's count of excused days never goes down, however its waivers are renamed, split,
   overlapped, withdrawn or replaced. Each excused day counts once, if the clock is right.
2. A waiver never covers a difference worse than its stated limit.
3. Trimming removes only combinations with the required run of consecutive passes.
4. No defect hides forever. A waiver excuses nothing once it has expired, or once the combination
   has had all the days that the waiver allows.
5. Only a lead can give a waiver more time, and nobody approves their own extension.
6. Every failing combination that no waiver excuses is reported as blocking, unless a lead has
   retired it since its last result.

## Other rules that a user would notice
- A name is 1 to 64 of `a-z 0-9 . _ -`, and begins with a letter or a digit. Others are refused, so
  that one combination can't have two spellings.
- A score is any number from 0 up. One that equals the tolerance passes.
- Builds are ordered by when their first result arrived, whatever their names, so there's one line
  of builds and no branches. A late result takes its build's place, and the receipt counts it as
  `superseded` if the combination has a newer one.
- If a build reports a combination twice, the worse result stands. A build that skips a combination
  neither adds to its run of passes nor breaks it. The latest result stands however old it is.
- A request's results take effect together, so a score that it also overrules uses up no day.
- A waiver can only name combinations that a build has reported. One for a combination that has no
  days left is accepted, so that an extension can be asked for, but excuses nothing until then.
- A trimmed combination that fails again needs a new waiver, even if that failure just arrived late.
  A waiver with nothing left ends as `recovered`.
- A waiver that has ended can't be changed or extended, and its pending extension lapses. What it
  held then blocks as `no_waiver`, so `waiver_expired` mostly shows in the release's forecast.
- A waiver has one pending extension at most, which can't end sooner than the waiver does. After a
  split, it applies only to what was left behind.
- A milestone can only be set to a day after today. Its open waivers follow it, earlier or later.
- The next release is the earliest that's today or later. With none, its forecast gets 409.
- A retired combination keeps its count and its waivers, and its next result brings it back.
- A change of policy applies to later results, waivers and approvals, and not to earlier ones.
- If the clock is set back, counts stay as they were saved. The repeated days count again from a
  combination's next result or new waiver. Until then it's excused without being counted.
- A disabled member's waivers stay in force, and so do the machines' keys that they made.
- The quotas are 200,000 combinations, 1,000 in a request or a page, 5,000 open waivers, 10 of them
  on one combination, 10,000 milestones and 1,000 machines. `passes_to_trim` is 20 at most. Ended
  waivers and builds' names are kept for good.
- Retired combinations don't count toward the quota, so a lead makes room by retiring. A batch that
  would add one past it is refused whole. One that only names known combinations is never refused
  for room, even if it brings retired ones back.
