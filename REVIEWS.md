# Reviews

Nothing below is still open. The first review's bug and its questions 1 to 3 have been fixed, and so
have the second's questions 1 and 3. The owner accepted the rest, and NOTES.md lists them as decided.

## 2027-01-08, of b499c66

One bug was found, and there are five questions for the owner. Each case starts afresh, with the first
policy. fog/551 is the scene fog on the card rtx, driver 551, quality high, and "551→552" is a lead's
replacement of that driver.

### Bug: a late batch gets 500 if it names a forgotten combination and its predecessor

**Input.**

1. Build 1 reports fog/551 at 0, and a lead declares 551→552.
2. Build 2's first batch reports sky/551 at 0.
3. Build 3 reports fog/552 at 0.04.
4. The lead gives up on 552: they retire fog/552 and forget 552, which gives `forgotten` 1.
5. Build 2's second batch arrives, with fog/551 at 0, fog/552 at 0.04 and sea/551 at 0.9.

**The right answer** is 200, with all three results saved, so that sea/551 blocks. The ticket says that
a build may report a forgotten combination again. NOTES.md says that a late result takes its build's
place, and brings a retired combination back. The same batch gets 200 if 552 isn't forgotten, and so
does each result if they're sent one at a time. The rules pull both ways on whether fog/551 ends up
retired (see question 2), but none of them refuses the batch.

**The program** replies 500 `{"error": "internal", "message": "it failed"}` and saves none of the batch,
on a retry and after a restart too. So sea/551's unrelated failure is lost, and `GET /blockers/today`
says `is_blocked: false`. The log has "State.rules rejected a change: only a lead or a newer successor
retires a combination, until its next result". The random stories below met this nine times.

### For the owner to decide

Each of these was seen, and follows from the tickets, README.md or NOTES.md. The worst is first.

1. **Should forgetting be able to give a known defect 14 fresh days?** Build 1 tries fog/552 at 0.04,
   and a lead retires it and forgets 552. Build 2 reports fog/551 at 0.04, and it uses up its 14 days in
   a waiver. The lead declares 551→552 and 552→553, and build 3 reports fog/553 at 0.04. It has **0
   days**, and a programmer's new waiver excuses it for 14 more. It has 14 days and is `out_of_days`
   if fog/552 was only retired, and also if fog/552 was never reported. A forgotten combination is
   handed nothing, yet the way back ends at it. NOTES.md's second question doesn't mention this cost.
2. **Should a late result for a forgotten driver unblock the build?** Follow the bug's steps 1 to 4,
   with fog/552 at 0. Build 2 reports fog/551 at 0.9, which blocks. Another of build 2's batches reports
   fog/552 at 0. That takes over again, and retires fog/551 because of build 3's result, from before it
   was forgotten. Nothing then blocks. If 552 isn't forgotten, fog/551 goes on blocking.
3. **Should a repeated batch undo forgetting?** Build 1 reports fog/551 at 0.04, and it gets a waiver.
   After 551→552, build 2 reports fog/552 at 0.04, and a lead forgets 551. Build 1's batch is sent again.
   fog/551 is back, and blocks today's build as `no_waiver`, on a driver that nobody tests.
4. **Should passes from before it was forgotten trim a combination?** fog/552 passes builds 1 and 2, and
   is retired and forgotten. fog/551 fails build 3 and gets a waiver. After 551→552, one pass in build 4
   adds fog/552 to that waiver and trims it at once. At 0.04 in build 5, it blocks as `no_waiver`. This
   belongs with NOTES.md's first question.
5. **Should a lead be able to forget a large farm while it's busy?** With 200,000 combinations in three
   waivers each, and short names, one result that arrived meanwhile waited 9 s, and forgetting got 503
   after 15 s. Alone, it took 16 s. README.md warns of this, but there's no `gpu` to do it in parts by.

### What was tried, with nothing else found

- 600 random stories of 60 steps, on the built server, against a separate model in Python. They mixed
  late and repeated results, waivers, splits, withdrawals, retiring, forgetting and loops of
  replacements, all within one day. The server was killed and restarted after every hundredth.
- Counts over several weeks in simulation, with a chain of drivers, a rollback and eight days down.
- 200 races of two requests to forget, a result, an approval and a denial. A repeated idempotency key.
- Strangers and each role on six routes, another's waiver, and approving one's own extension.
- Odd scores (`1e999`, `-0.0`, NaN, a field given twice), dates from year 0 to 10000, bad cursors,
  misspelled fields, odd members' names, 265 members and the quota of machines.
- Switching and forgetting 200,000 combinations, in 5,000 open waivers and in 20,000 ended ones.
  Forgetting took 6 s and 2 s.

The sizes at which README.md has every combination in ten waivers weren't run again, and nor was a
clock that's set back.

## 2027-01-08, a second review, of 233091f

No new bug was found. The code hasn't changed since the review above, so its bug is still open. There
are six more questions for the owner, with cases written in the same way.

### For the owner to decide

Each of these was seen, and follows from the tickets, README.md or NOTES.md. The worst is first.

1. **Should one repeated result stop a full farm from switching drivers?** Build 1 reports 200,000
   combinations on 551, at 0. After 551→552, build 2's first batch moves 1,000 of them. One of those
   1,000 has its result from build 1 sent again, which brings it back and makes 200,001. Build 2's other
   199 batches, all at 0.9, then get **409 `quota`**, though each retires as many as it adds. So 199,000
   failures aren't saved, and `is_blocked` is false. Without the repeat, every batch is accepted. A lead
   can clear it by declaring 551→552 again, but the error doesn't say so.
2. **Should a disabled admin still be able to unblock the build?** An admin makes a machine's key, and
   keeps a copy. Build 1 reports fog/551 at 0.9, and the admin is disabled. With that key they report
   it at 0 in build 2, and nothing blocks. NOTES.md says that the keys stay in force, so each has to be
   revoked by hand.
3. **Should renaming a scene put a fixed defect back under its old waiver?** Build 1 reports fog/551 at
   0.04, and it gets waiver A. After 551→552, fog/552 passes three builds and is trimmed from A. A lead
   declares fog→mist, and build 5 reports mist/552 at 0.04. **A excuses it,** since the way back also
   reaches the retired fog/551. Under the old name, the same regression blocks as `no_waiver`.
4. **Should a lower tolerance apply to the scores that stand now?** An admin sets the tolerance to 1 by
   mistake, build 1 reports fog/551 at 0.9, and the admin puts it back to 0.01. fog/551 is still
   `passing`, and nothing blocks until it's reported again.
5. **Should a late failure undo a trim?** fog/551 has a waiver, and passes builds 2, 3 and 5, which
   trims it. Build 4 had already begun, and now reports it at 0.04. The waiver stays `recovered`, though
   `consecutive_passes` is 1, and at 0.04 in build 6 it blocks as `no_waiver`. It also stays trimmed
   when the build that gave the third pass reports a failure too.
6. **Should setting the clock back give back days that were really used?** After 15 days in a waiver,
   with no new result, fog/551 blocks as `out_of_days` with 14. The clock goes back five days, and it's
   excused with 11. A pass arrives, the clock is put right, and it **stays at 11**, so its next failure
   is excused. The owner has accepted that a wrong clock can add days, but this takes them away, and
   NOTES.md's first rule says that a count never goes down. Its line on the clock only covers saved counts.

### What was tried, with nothing else found

- Data saved by 5cb7542 and by c443872, opened by this build, directly and through both upgrades. The
  lists and waivers read the same, and an old pending extension could be approved.
- Accounts: a new password, logging out, demoting, disabling, a revoked key after a restart, a new
  `ADMIN_NAME`, and 100 races of two admins demoting each other. One idempotency key on two builds and
  from two machines.
- Pages of 1, 2 and 7, filters and `replaces`, with names that begin with each other. Odd titles,
  labels and builds' names.
- In simulation, 40 stories of 150 steps with the clock moved both ways, power failures, extensions,
  milestones, splits, replacements and forgetting. These only looked for a 5xx, and had no late results.
  Also a waiver that expires at midnight on a release's day, while the disk is full.
- Expiring one waiver of 200,000 combinations, and 5,000 waivers at once with a kill just after the
  start. A scratch build whose calendar was 20 days behind saved the data, and this build opened it.
- Twelve driver updates of a full farm, each forgotten: no batch took over 0.2 s, and it used 550 MB.
  After 50 updates declared for each of 200 cards, 1,000 new combinations took 2 s. 10,000 milestones.
- The late replacement that README.md left unfinished, of 200,000 that each join ten waivers. With
  short names and an idle farm, it took 73 s and 2.1 GB. Five kills during a smaller one saved none of it.
- A data folder behind a link, and a second server on it, which is refused. A log that's emptied or has
  a bit flipped is refused too. So is one cut in half, unless the server had been killed: then it starts
  without the lost writes, and logs that it removed an incomplete end.
