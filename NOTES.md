# Notes

## Rules that must always hold
1. A combination's count of excused days never goes down, however its waivers are renamed, split,
   overlapped, withdrawn or replaced, and even if it's forgotten. Each excused day counts once. Both
   take the clock to be right, though a count that has been saved never goes down even if it's wrong.
2. A waiver never covers a difference worse than its stated limit.
3. Trimming removes only combinations with the required run of consecutive passes.
4. No defect hides forever. A waiver excuses nothing once it has expired, or once the combination
   has had all the days that the waiver allows.
5. Only a lead can give a waiver more time, and nobody approves their own extension.
6. Every failing combination that no waiver excuses is reported as blocking, unless a lead, or a
   lead's replacement, has retired it since its latest result last changed.
7. A combination that takes over never has fewer excused days than any of those predecessors had at
   that moment.
8. An existing waiver gains a combination only as the successor of one that it holds, under a
   replacement that a lead declared, and never if it has trimmed one of that successor's nearest
   predecessors.
9. A replacement never retires a combination whose latest result is from a build as new as its
   successor's, or newer.
10. Only a lead can forget a combination, and only one that's retired. A request to forget never
    changes what blocks today's build or the next release.
11. A result that doesn't change its combination's latest result brings nothing back and retires
    nothing.
12. A valid batch is saved whole, however late or often it arrives, unless the quota refuses it.

## Other rules that a user would notice

### Results
- A name is 1 to 64 of `a-z 0-9 . _ -`, and begins with a letter or a digit. Others are refused, so
  that one combination can't have two spellings. A score is any number from 0 up.
- Builds are ordered by when their first batch was accepted, whatever their names, so there's one line
  of builds and no branches. If build 11 reports before build 10 has begun to, a pass in 10 hides a
  failure in 11 until the next build.
- A late result takes its build's place, and the receipt counts it as `superseded` if the combination
  has a newer one. The latest result stands however old it is.
- If a build reports a combination twice, the worse result stands. A repeat is worse if its score is
  higher, or if it fails where the other passed, as it may once the tolerance is lowered.
- A batch's results take effect together, so a score that it also overrules uses up no day.
- A change of policy applies to later results, waivers and approvals, and not to earlier ones. So
  lowering the tolerance leaves a score that passed as passing, until it's reported again.

### Excused days
- A recovery doesn't reset a count. A combination that has used up `max_days` can't be excused again,
  even for a new defect, until the admin raises that.
- Nobody can correct a count after the server's clock was wrong. A result that arrives while the clock
  is weeks out can use up all of a combination's days.
- If the clock is set back, counts stay as they were saved, and days that hadn't been saved can be lost
  for good. The repeated days count again from a combination's next result or new waiver, and until
  then it's excused without being counted. So going back over midnight by more than a minute can count
  a day twice.

### Waivers, extensions and milestones
- A waiver or a retirement can only name combinations that a build has reported. If it names any
  other, all of it is refused.
- A waiver for a combination that has no days left is accepted, so that an extension can be asked for,
  but excuses nothing until then.
- A waiver that has ended can't be changed or extended, and its pending extension lapses. What it
  held then blocks as `no_waiver`, so `waiver_expired` mostly shows in the release's forecast.
- A waiver has one pending extension at most, which can't end sooner than the waiver does. After a
  split, it applies only to what was left behind. A lead may deny their own request.
- An approval gives the current `max_days`, even if that's fewer than the waiver had, so it can block
  the build at once.
- A milestone can only be set to a day after today. Its open waivers follow it, earlier or later, so a
  lead may lengthen their own waiver by moving its milestone, with no second lead.
- Of two releases on one day, the next is the first by name. With no release to come, the forecast
  gets 409.

### Trimming
- A build that skips a combination neither adds to its run of passes nor breaks it.
- A waiver ends as `recovered` if the last combination that it holds is trimmed.
- A late failure doesn't undo a trim, even if it breaks the run of passes. A trimmed combination that
  fails again needs a new waiver.

### Retiring and forgetting
- One lead can retire a failing combination, as often as they like.
- A late pass that leaves a combination retired can still trim it from its waivers.
- A replacement can be declared from a forgotten combination.
- A forgotten combination that comes back has its `replaces`, and its earlier passes count toward
  trimming it. Its trims are forgotten, so it may join a waiver that once trimmed it.

### Replacements
- A replacement can't be edited or withdrawn. Its `handed_over` stays as it was when it was declared,
  and includes successors that gained nothing.
- A takeover goes by what was held, trimmed and forgotten before its request. So a successor joins a
  waiver that trims its predecessor in the same batch.
- Being trimmed only keeps a successor out of that one waiver, and not out of a part that's split from
  it. If a successor is split off from its predecessor, or its predecessor from it, declaring again
  adds it to the predecessor's waiver.
- A late replacement only hands over to combinations that have its `to`. If fog/553 is reported after
  552→553 but before 551→552, it takes over from fog/551 only once 552→553 is declared again.
- A late replacement adds a successor that has already recovered to a waiver, and its next pass trims
  it. If it fails instead, that waiver can excuse it.
- Even a retired successor retires a predecessor from an earlier build. Neither then blocks until its
  latest result changes.

### Quotas
- The quotas are 200,000 combinations, 1,000 in a request or a page, 5,000 open waivers, 10 of them
  on one combination, 10,000 milestones and 1,000 machines. `passes_to_trim` is 20 at most. Ended
  waivers, replacements and builds' names are kept for good.
- Retired combinations don't count toward the quota, so a lead makes room by retiring, and so does a
  batch for itself by what it retires. A batch is refused, whole, only if it leaves more than 200,000
  that aren't retired, and also adds more new or forgotten combinations than it retires. Bringing back
  one that's only retired isn't adding, so that can take a farm past the quota.
- Taking over may take a waiver past 1,000 combinations, or a combination past ten waivers. A new
  waiver is refused for a combination that's in ten or more.

### People
- An admin may remove another admin, and so can shut out the rest, until the server is started with a
  new `ADMIN_NAME`.
- A disabled member's waivers stay in force, and so do the machines' keys that they made. So a
  disabled admin who kept a key can report passes, until it's revoked.
