# Notes

## Open questions for the owner
- **Should a recovery reset a combination's count of excused days?** The spec doesn't say. Here
  nothing resets it, since a flaky defect could otherwise hide forever. So a combination that has
  used up `max_days` can't be excused again, even for a new defect, until the admin raises that.
- **Does a waiver "until beta" cover the beta release?** Here it doesn't. A waiver expires as its
  date or its milestone's date begins, so what it excuses is listed as blocking that release.
- **Does a first waiver need a lead?** Here it doesn't, but it only excuses a combination until that
  has had `free_days` excused days in all. A lead's approval raises that to `max_days`.
- **Is a renamed scene or a new driver the same combination?** Here it's a new one, counted from 0.
  Only a build machine can introduce one.

## Rules that must always hold
1. A combination's count of excused days never goes down, however its waivers are renamed, split,
   overlapped, withdrawn or replaced. Each excused day counts once.
2. A waiver never covers a difference worse than its stated limit.
3. Trimming removes only combinations with the required run of consecutive passes.
4. No defect hides forever. A waiver excuses nothing once it has expired, or once the combination
   has had all the days that the waiver allows.
5. Only a lead can give a waiver more time, and nobody approves their own extension.
6. Every failing combination that no waiver excuses is reported as blocking, unless a lead has
   retired it since its last result.
